// Picks out the lines that a scene cares about, and writes those that several scenes expect.

// ## Picking out lines

fn lines_with(keywords: [Str], text: Str) -> List<Text> {
  text.lines().filter(line => keywords.has(line.cut(' ').0)).map(line => copy line)
}

fn first_words(count: Size, line: Str) -> Text { line.words().list().first_items(count).join(" ") }

// Leaves the first three words of each line, as in "SHORT 1 bo".
pub fn headlines(text: Str) -> List<Text> { text.lines().map(line => first_words(3, line)) }

// Leaves just the versions that an employee is told of, as in "NOTICE 2, CANCELS 1".
pub fn outline(text: Str) -> Text {
  lines_with(["NOTICE", "CANCELS", "REMINDER", "WITHDRAWN"], text)
    .map(line => first_words(2, line))
    .join(", ")
}

pub fn exceptions_in(text: Str) -> List<Text> { lines_with(["EXCEPT", "MORE"], text) }

// Returns their numbers.
pub fn emergencies_in(text: Str) -> List<Int> {
  lines_with(["EMERGENCY"], text).filter_map(line => line.words().get(1)?.to_int())
}

// ## Lines to expect

pub fn alarm(id: Int, message: Str) -> Text {
  "EMERGENCY {id} from sam, published at 09:00\nWHAT {message}\nEND {id}"
}

pub fn unconfirmed(id: Int, name: Str) -> Text {
  "UNCONFIRMED {id} {name} should have it by now, and has not confirmed it\n"
}
