// Reviewing a request, and submitting it.
import json
import server/scenarios { read_file, write_file }
import ./helpers { FakeStore, days, example_json }
import ./main
import ./process_driver { open_form, press, submit, waiting }
import ./screen_driver { down, escape, screen_after }
import ./store { Store }

with Store = FakeStore {}

test "Enter shows a covered request, whose dates can't change until she goes back" {
  expect screen_after(["\r"]).contains("These dates can't be requested.")
  expect screen_after(["w\r", down]).contains("First day:     Mon 15 Feb 2027, whole day")
  expect not screen_after(["w\r", escape]).contains("Ready to submit")
}

test "a request is printed, and counts the next time that the form is opened" with scenarios {
  scenarios.run(main.main, autostart: false, () => {
    write_file("maya.json", example_json)
    form = open_form()
    press(form, "2027-02-16\r2027-02-18\r\r", "Ready to submit")
    expect submit(form) and waiting() == [days("2027-02-16", "2027-02-18")]
    expect form.terminal_output().contains("Leave used:    24 h, with 16 h from carryover")

    var others = json.parse(read_file("maya.json") else panic("it's gone")).tree()
    _ = others.remove("waiting")
    expect others == json.parse(example_json).tree()
    press(open_form(), "2027-03-02\r2027-03-04\r", "Your plans would be 20 h short.")
  })
}
