import server/scenarios { read_file_bytes, run_command }

fn picture(folder: Str, name: Str) -> List<u8> {
  read_file_bytes("{folder}/{name}.ppm") else panic("the demo saves each snapshot")
}

test "a drag ends in the same picture as a lamp that was always there" with scenarios {
  scenarios.run(main, autostart: false, () => {
    dragged = run_command("--width 160 --samples 2 --workers 2 --moves 2 --out dragged")
    still = run_command("--width 160 --samples 2 --workers 1 --moves 0 --out still")
    expect dragged.exit_code == 0 and still.exit_code == 0
    expect dragged.stdout.starts_with("160 by 90 pixels, 2 workers\nfirst coarse picture: ")
    expect dragged.stdout.contains("response to a move: ")
    expect picture("dragged", "4-complete").size == "P6\n160 90\n255\n".size + 160 * 90 * 3
    expect picture("dragged", "4-complete") == picture("still", "4-complete")
    expect picture("dragged", "2-refining") != picture("still", "2-refining")
  })
}

test "more than 65,536 samples are refused" with scenarios {
  scenarios.run(main, autostart: false, () => {
    refused = run_command("--samples 65537")
    expect refused.exit_code == 2 and refused.stdout.is_empty()
    expect refused.stderr.contains("--samples must be 1 to 65536")
  })
}
