// A flawless way up each tower. The title screen plays them, and the tests use them to show that
// every firefly can be caught.
import ./levels { Level }
import ./vector { Side }

// Each letter of a route is held for this long.
pub const beat_ticks = 20

// L blows left, R blows right and a dot rests.
pub fn route(level: Level) -> Text {
  match level {
    :cellar => "............RRR.............LLLLL.......RRRR.............LLLLLLLLLLLRRRRR....."
      + "...........LLLLL"
    :stair => "......R......RRRR.....................L........RRRR.....................L....."
      + "....LL..................LRRRRRR....R"
    :loft => "..........LR.RL....................LRRRRR...........................R..RRRRRLL"
      + "L...LL................LL........RRRR.......................LLL...LL"
    :gallery => ".......RRRRR.........................LLLLL....................LLLL....L......."
      + ".................LLLLL....................LLLL..RRRRR"
    :spire => ".....RRRR.........LLLL................R.......RRR...............L.......LLLL.."
      + "..........................LLLLL.......................RRRR.....LLL............"
      + "...LLRRRR........................L...RRRRRRRRRLLLLL.......LLL.........LLLLLL"
  }
}

pub fn route_breath(level: Level, tick: Int) -> Side? {
  match try route(level).bytes.get(tick / beat_ticks) {
    'L' => Side.left
    'R' => Side.right
    else => none
  }
}
