// Commands that run at the same time on one store.

import file_details
import tasks
import server/scenarios { check_concurrent, main_host, run_command, write_file }
import ../logs
import ../main { added, bytes_of, old_house, with_barn, with_house, with_machine }
import ../page
import ../record { Row, Temperature }
import ../samples { csv_of }
import ../store

type Form =
  | missing
  | small
  | large
  | version_1
  | torn
  | cut_off
  | hard_link
  | symbolic_link
  | dangling_link

// A log of one row is read whole before anything is saved, and a longer one may be streamed.
type LogSize = Int where 1 <= it <= 3

// A power cut has spoiled the header's checksum, and left the spare header at the end.
fn torn(whole: [u8]) -> List<u8> {
  concat([whole[..23], [0, 0, 0, 0], whole[27..], whole[..27]])
}

// Sets up the store `shed`. A large one has room for one add in place.
fn make_shed(form: Form) {
  whole = bytes_of("house")
  match form {
    :missing => {}
    :small => write_file("shed", whole)
    :large => {
      rows = List.filled_by(2 * page.max_rows, hour => Row { time: 3600 * hour, temperature: 1 })
      write_file("shed", store.encode(page.pack_all(rows, 3600), 3600))
    }
    :version_1 => write_file("shed", old_house())
    :torn => write_file("shed", torn(whole))
    :cut_off => write_file("shed", whole + List.filled(99, u8(7)))
    :hard_link => link_shed("house", is_hard: true)
    :symbolic_link => link_shed("house")
    :dangling_link => link_shed("nothing")
  }
}

fn link_shed(target: Path, is_hard: Bool = false) {
  main_host().edit_disk(disk => {
    with Fs, Disk, FileInfo, FileControl = edit disk {
      if is_hard {
        file_details.make_hard_link(target, "shed")
      } else {
        file_details.make_symlink(target, "shed")
      }
    } catch e {
      panic("{e}")
    }
  })
}

test "two commands at once act as if one ran after the other" with scenarios {
  other = each("add house found.csv", "export house")
  with_house(() => check_concurrent("add house later.csv", other, reads: ["export house"]))
}

test "an add in place and another command act as if one ran after the other" with scenarios {
  (first, second) = each(
    ("add barn next.csv", "add barn last.csv"),
    ("add barn next.csv", "info barn"),
    ("info barn", "add barn next.csv"),
  )

  set_time_limit(300s)
  with_barn(_ => check_concurrent(first, second, reads: ["info barn"]))
}

test "two adds at once keep each other's rows in a store of version 1, or a torn one"
    with scenarios {
  with_house(() => {
    write_file("house", each(old_house(), torn(bytes_of("house"))))
    check_concurrent("add house later.csv", "add house found.csv", reads: ["export house"])
  })
}

test "two commands that both make the store keep each other's rows" with scenarios {
  with_house(
    () => check_concurrent(
      "add shed night.csv --every 1h",
      "add shed later.csv --every 1h",
      reads: ["export shed"],
    )
  )
}

test "six adds that make the store at once all succeed" with scenarios {
  with_machine(() => {
    for hour in 0..6 { write_file("{hour}.csv", "2026-01-31 0{hour}:00,1\n") }
    answers = simulate(
      only: [],
      () => tasks.map_index(6, hour => run_command("add shed {hour}.csv --every 1h")),
    )
    for total in 1..=6 { expect answers.has(added(1, total)) }
  })
}

test "adds at once all succeed and keep all their readings, whatever form the store is in" (
  sizes: [LogSize; 4],
) with scenarios {
  set_time_limit(300s)
  form = each(Form.all)
  february = 1_769_904_000
  texts = List.filled_by(sizes.size, number => csv_of(List.filled_by(sizes[number], hour => Row {
    time: february + 86_400 * number + 3600 * hour,
    temperature: Temperature(number),
  })))

  with_house(() => {
    make_shed(form)
    had = run_command("export shed").stdout.trim_prefix(logs.header)
    for number, text in texts { write_file("{number}.csv", text) }
    answers = simulate(
      only: [],
      () => tasks.map_index(texts.size, number => run_command("add shed {number}.csv --every 1h")),
    )
    for number, answer in answers {
      expect answer.exit_code == 0 and answer.stdout.starts_with("added {sizes[number]} reading")
    }

    expect run_command("export shed").stdout.bytes == concat([logs.header, had, texts.flatten()])
  })
}
