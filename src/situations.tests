// The circle of fixtures.tests, at later points that scenes in several files start from.
import ./fixtures { Cast, away, circle_with_evenings, record, reserve, skip_to, stand_in }
import ./swaps

pub data Offered { cast: Cast, id: Text, anns: Int, bos: Int }

// Ann offers her lines 21 to 25 for Bo's 11 to 15.
pub fn ann_asks_bo() -> Offered {
  cast = circle_with_evenings()
  (anns, bos) = (reserve(cast.ann, 21), reserve(cast.bo, 11))
  id = cast.ann.send(Server.swaps.offer(anns, bos, "I'm in Turku that week."))
  Offered { cast, id, anns, bos }
}

// It's 1 March. Cy stands in for Bo's lines 1 to 5 on the 4th, and Ann holds 21 to 25.
pub fn cy_for_bo() -> (Cast, Text) {
  cast = circle_with_evenings()
  _ = (reserve(cast.bo, 1), reserve(cast.ann, 21))
  away(cast.bo, 4)
  id = stand_in(cast.cy, 4, 1)
  (cast, id)
}

// It's 4 March. Cy stands in for Bo's lines 11 to 15 on the 11th.
pub fn cy_for_bo_next_week() -> Cast {
  cast = circle_with_evenings()
  _ = reserve(cast.bo, 11)
  away(cast.bo, 11)
  _ = stand_in(cast.cy, 11, 11)
  skip_to("03-04T09:00")
  cast
}

// 4 March is recorded at line 10. Ann holds 11 to 15, and Bo holds 16 to 20 and will miss the 11th.
pub fn before_second_evening() -> Cast {
  cast = circle_with_evenings()
  _ = (reserve(cast.ann, 11), reserve(cast.bo, 16))
  away(cast.bo, 11)
  skip_to("03-04T18:00")
  record(cast.leader, 4, 10)
  cast
}

// The reminders of 11 March that follow from that, as `reminders_sent` gives them.
pub const second_evenings: List<Text> = [
  "ann Your lines: 11–15; No reader yet: 16–20",
  "cy No reader yet: 16–20",
  "leader No reader yet: 16–20",
]
