// These go by a picture that an earlier release saved, and not by what `write` gives today.
import ./drawings { saved_picture }

fn saved_opening() -> Text { saved_picture.cut_text("</defs>").0 + "</defs>" }

test "a picture begins as an earlier release's did" {
  expect write("538", "244", "Last week").xml() == saved_opening()
}

test "the start of a picture is undecided until its opening ends, and is then known" {
  end = saved_opening().size
  for size in 0..=saved_picture.size {
    expect judge(saved_picture.bytes[..size]) == if size < end { :undecided } else { :own }
  }
}

test "a letter in place of any byte of the opening disowns a picture, except in its title" {
  title = saved_picture.find_bytes("Last week") else panic("that's its title")
  for at in 0..saved_opening().size {
    var changed = copy saved_picture.bytes
    changed[at] = 'Z'
    expect judge(changed) == if title <= at < title + "Last week".size { :own } else { :foreign }
  }
}
