# previews

A scheduler for progressive pictures. It steers threads toward noisy and watched tiles, and withdraws only the affected work when the scene changes.
