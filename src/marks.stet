// Blank map reads as still air. These marks go where there are no streaks for some other reason.

pub spec fn is_on_hatch(x: Int, y: Int) -> Bool { (x + y) % 12 == 0 or (x - y) % 12 == 0 }
