// This isn't a .tests file, so that the scripts in test/ can import it too.

// What a test's sampler fails with.
pub data OutOfRays {}
