// These tests call the real C code, and record how it behaves, faults included.
import ./replays { turns }
import ./samples { arrive, close, delay, off, on, open, pilot, port_with, random_port, surge }

fn run(lines: [Text]) -> Text {
  scenario = port_with(["Ada", "Ben", "Cy", "Di"].map(name => pilot(0, name, "sea")) + lines)
  turns(scenario, replay(scenario))
}

expect run([]) == ""

test "the first ship leads a convoy of limited size" {
  expect run([
    arrive(0, "A", "sea"),
    arrive(0, "X", "harbor"),
    arrive(0, "B", "sea"),
    arrive(0, "C", "sea"),
    arrive(0, "D", "sea"),
  ]) == "A 0 Ada, B 10 Ben, C 20 Cy, X 60 Di, D 100 Ada"
}

test "a faster ship starts further back" {
  expect run([arrive(0, "A", "sea", minutes: 50), arrive(0, "B", "sea")]) == "A 0 Ada, B 30 Ben"
}

test "a deep ship waits for water, and others pass it" {
  expect run([arrive(0, "Deep", "sea", draft: 11.7), arrive(0, "A", "sea")])
    == "A 0 Ada, Deep 240 Ben"
  expect run([arrive(451, "Deep", "sea", draft: 11.7)]) == "Deep 960 Ada"
  expect run([arrive(0, "Deep", "sea", draft: 13), arrive(2851, "Late", "sea")]) == ""
}

test "the rota ignores which end a pilot is at" {
  expect run([arrive(0, "X", "harbor")]) == "X 0 Ada"
}

test "a harmless delay still scraps the convoy" {
  expect run([
    arrive(0, "A", "sea"),
    arrive(0, "B", "sea"),
    arrive(0, "X", "harbor"),
    delay(5, "B", 6),
  ]) == "A 0 Ada, X 40 Ben, B 80 Cy"
}

test "falling water scraps the convoy, and so does a booked pilot going off duty" {
  news = each(surge(5, -0.1), off(5, "Ben"))
  expect run([arrive(0, "A", "sea"), arrive(0, "B", "sea"), news, on(6, "Ben")])
    == "A 0 Ada, B 40 Ben"
}

test "a ship may leave in the minute that a closure starts, or enter in the minute that it ends" {
  expect run([close(0, "Divers", 30, 100), arrive(0, "A", "sea")]) == "A 0 Ada"
  expect run([close(0, "Divers", 29, 100), arrive(0, "A", "sea")]) == "A 100 Ada"
}

test "a barred ship is passed over until its closure is opened" {
  lines = [close(0, "Swell", end: "sea"), arrive(0, "A", "sea"), arrive(0, "X", "harbor")]
  expect run(lines) == "X 0 Ada"
  expect run(lines + [open(70, "Swell")]) == "X 0 Ada, A 70 Ben"
}

test "a closure scraps the rest of the convoy only if it bars a ship that's still to enter" {
  convoy = ["A", "B", "C"].map(name => arrive(0, name, "sea"))
  expect run(convoy + [close(5, "Divers", 49, 100)]) == "A 0 Ada, B 100 Ben, C 110 Cy"

  harmless =
    each(close(5, "Divers", 50, 100), close(5, "Fog", 5, 10), close(5, "Swell", end: "harbor"))
  expect run(convoy + [harmless]) == "A 0 Ada, B 10 Ben, C 20 Cy"
}

test "a closure scraps the convoy even if it's called off in the same minute" {
  expect run([arrive(0, "A", "sea"), arrive(0, "B", "sea"), close(5, "Fog"), open(5, "Fog")])
    == "A 0 Ada, B 40 Ben"
}

test "the old queue's passages are the same with or without priority" (seed: u64) {
  has_closures = each(false, true)
  expect replay(random_port(seed, has_closures, has_priority: true))
    == replay(random_port(seed, has_closures))
}
