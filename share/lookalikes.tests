import ./helpers { compared, night }

test "an activity that comes and goes with another is pointed out, and one that always runs isn't" {
  both = night(:west, 40, ran: ["Crushing", "Trucks", "Fans"])
  neither = night(:west, 10, ran: ["Fans"], idle: ["Crushing", "Trucks"])
  alone = night(:west, 40, ran: ["Crushing", "Fans"], idle: ["Trucks"])
  usual = List.filled(4, both) + List.filled(3, neither)
  expect compared(usual + [alone]).lookalikes == ["Trucks"]
  expect compared(usual + [alone], activity: "Trucks").lookalikes == ["Crushing"]
  expect compared(usual + [alone, alone]).lookalikes.is_empty()
}

test "an unrecorded activity isn't taken to have rested along with another" {
  both = night(:west, 40, ran: ["Crushing", "Trucks"])
  unknown = night(:west, 10, idle: ["Crushing"])
  expect compared(List.filled(4, both) + List.filled(4, unknown)).lookalikes.is_empty()
}
