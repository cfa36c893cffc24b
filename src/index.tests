import ./catalog { Entry }
import ./samples { entry, toy_field }

test "each target has a row, in the list's order, and no star has" {
  field = toy_field([
    entry("far, far away", :target(9), 900, 0),
    Entry { ..entry("faint", :target(5), 0, 0), visits: 2 },
    entry("guide", :required_star, 0, -30),
    entry(`the "Eye"`, :target(1), 0, 20),
    entry("beaten", :target(1), 2, 0),
    Entry { ..entry("-12 30", :target(0), 0, -15), visits: 3 },
  ])
  expect text(mask_set.make(field, [0], 2)).split('\n').list() == [
    "name,priority,visits,slits,status",
    `"far, far away",9,1,,fits at no rotation`,
    "faint,5,2,1:2 2:1,done",
    `"the ""Eye""",1,1,1:1,done`,
    "beaten,1,1,,needs another mask",
    "-12 30,0,3,1:3 2:2,needs another mask",
    "",
  ]
}
