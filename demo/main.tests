import server/scenarios { read_file_bytes, run_command }

fn picture(folder: Str, name: Str) -> List<u8> {
  read_file_bytes("{folder}/{name}.ppm") else panic("the demo saves each snapshot")
}

test "a drag ends in the same picture as a lamp that was always there" with scenarios {
  scenarios.run(main, autostart: false, () => {
    dragged = run_command("--width 160 --samples 2 --workers 2 --moves 2 --out dragged")
    still = run_command("--width 160 --samples 2 --workers 1 --moves 0 --out still")
    expect dragged.exit_code == 0 and still.exit_code == 0
    expect dragged.stdout.starts_with("160 by 90 pixels, 2 workers\nfirst coarse picture: ")
    expect dragged.stdout.contains("response to a move: ")
    expect not dragged.stdout.contains("mean samples")
    expect picture("dragged", "4-complete").size == "P6\n160 90\n255\n".size + 160 * 90 * 3
    expect picture("dragged", "4-complete") == picture("still", "4-complete")
    expect picture("dragged", "2-refining") != picture("still", "2-refining")
  })
}

test "more than 65,536 samples are refused" with scenarios {
  scenarios.run(main, autostart: false, () => {
    refused = run_command("--samples 65537")
    expect refused.exit_code == 2 and refused.stdout.is_empty()
    expect refused.stderr.contains("--samples must be 1 to 65536")
  })
}

test "with a target, the demo reports how many samples that took" with scenarios {
  scenarios.run(main, autostart: false, () => {
    run = run_command("--width 48 --workers 2 --moves 2 --noise 1")
    expect run.exit_code == 0 and run.stdout.ends_with("\nmean samples for a pixel: 16.0\n")
  })
}

test "the demo's mean of samples is over pixels, and not over tiles" {
  var screen = Screen { width: 40, pixels: List.filled(40, [0; 3]) }
  screen.tile_samples[Region { left: 0, top: 0, right: 32, bottom: 1 }] = 16
  screen.tile_samples[Region { left: 32, top: 0, right: 40, bottom: 1 }] = 256
  expect screen.mean_samples() == 64.0
}

test "a target that isn't from 0 to 1 is refused" with scenarios {
  scenarios.run(main, autostart: false, () => {
    for target in ["2", "-0.1", "NaN"] {
      refused = run_command("--noise {target}")
      expect refused.exit_code == 2 and refused.stdout.is_empty()
      expect refused.stderr.contains("--noise")
    }
  })
}
