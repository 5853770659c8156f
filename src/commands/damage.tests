// Stores that are damaged, and adds that meet a kill, a power cut or a failing disk.

import server/scenarios { check_all_or_nothing, run_command, write_file }
import ../main { bytes_of, refused, with_barn, with_house }

test "damage to a page that a command doesn't need still refuses it" with scenarios {
  with_barn(_ => {
    var bytes = bytes_of("barn")
    bytes[5000] ^= 1
    write_file("barn", bytes)
    for command in [
      "find barn --above 499",
      "find barn --above 499 --since 2026-01-01",
      "totals barn --above 499 --season 06-01..06-01",
      "add barn last.csv",
      "info barn",
      "export barn",
    ] {
      expect run_command(command) == refused("can't use the store: it's damaged")
    }
  })
}

test "a file that's cut short, or has a bad header or directory, is refused" with scenarios {
  with_house(() => {
    var bytes = bytes_of("house")
    match each(0..3) {
      0 => bytes.truncate(bytes.size - 1)
      1 => bytes[8] ^= 1                   // The interval.
      else => bytes[bytes.size - 14] ^= 1  // The page's count of readings.
    }

    write_file("house", bytes)
    for command in [
      "find house --below 5",
      "totals house --below 5 --by day",
      "add house later.csv",
      "info house",
      "export house",
    ] {
      expect run_command(command) == refused("can't use the store: it's damaged")
    }

    expect bytes_of("house") == bytes
  })
}

test "whatever fails during an add, the store is the old one or the new one" with scenarios {
  with_house(() => check_all_or_nothing("add house later.csv", reads: ["export house"]))
}

test "whatever fails as a store is made, it's whole or it's missing" with scenarios {
  log = each("night.csv", "found.csv")  // Only the first is in order.
  with_house(() => check_all_or_nothing("add shed {log} --every 1h", reads: ["export shed"]))
}

test "whatever fails during an add in place, the store is the old one or the new one"
    with scenarios {
  set_time_limit(300s)
  with_barn(_ => check_all_or_nothing("add barn next.csv", reads: ["info barn"]))
}
