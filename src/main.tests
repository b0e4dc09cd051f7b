// These tests run the real main on a simulated machine. So do those in end_to_end/, which has a
// file for each subject.
import server/scenarios { move_clock, run_command, start_command }
import ./end_to_end/helpers { failure, output, with_store }

// Runs a test's commands on a machine whose disk is empty.
pub fn with_machine(scene: fn()) { scenarios.run(main, autostart: false, scene) }

test "a split period and a retraction are printed, and a mistyped store gives no answer"
    with scenarios {
  with_store(() => {
    move_clock(24h * 365 * 7)
    for command in [
      "treat 17 9 --medicine penicillin --given 2027-01-02T08:00Z --withhold 4d",
      "release 1 --from 2027-01-03T06:00Z --until 2027-01-04T06:00Z",
      "retract 2",
    ] {
      expect output(command).starts_with("Recorded at ")
    }

    split = """
      TREATMENT  COW  MEDICINE    GIVEN                   LENGTH  WITHHELD
      1          17   penicillin  2027-01-02T08:00+00:00  96h     2027-01-02T08:00+00:00 to 2027-01-03T06:00+00:00, 2027-01-04T06:00+00:00 to 2027-01-06T08:00+00:00

      """
    retracted = "2          9    penicillin  2027-01-02T08:00+00:00  96h     retracted\n"
    expect output("list") == "2 treatments.\n{split}{retracted}"
    expect output("withheld 2027-01-04T06:00Z")
      == "1 cow withheld at 2027-01-04T06:00+00:00, as known now.\n{split}"
    expect output("withheld 2027-01-04T06:00Z --known then")
      == "0 cows withheld at 2027-01-04T06:00+00:00, as known at 2027-01-04T06:00+00:00.\n"
    expect run_command("fram withheld 2027-01-04T06:00Z")
      == failure(3, "there's no store there. Check the name, or create one with init")
  })
}

test "a reader that goes away ends the command with 141" with scenarios {
  with_store(() => {
    process = start_command("farm list")
    process.close_output()
    expect process.wait_for_exit(1m) == 141
  })
}
