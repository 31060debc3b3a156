// Splits a show file into statements, such as `planet Ember radius 1.5 period 687`. Each is a line
// with a keyword, usually a subject, and then pairs of a setting's name and its value.

// Something that's wrong with a show. It has no line if something is missing from the whole file.
pub data Mistake { line: Int?, message: Text }

pub Mistake is Shown {
  fn text(self) -> Text {
    if @line is some(line) { "line {line}: {@message}" } else { @message }
  }
}

pub type Keyword = rate | home | motor | sun | planet | star | scatter | cue | revisit | run

// The timeline's stencil would take any other byte for a hole.
pub type Name = Text where it.is_ascii()

pub type Statement {
  pub readonly line: Int,
  pub readonly keyword: Keyword,
  pub readonly subject: Text,
  unread: Map<Text, Text> = Map(),
}

// Returns none for a line that's blank or only a comment.
pub fn Statement.parse(line: Int, text: Str) -> Statement? {
  words = text.cut('#').0.words().list()
  first = try words.first()
  keyword = Keyword.from_name(first) else {
    keywords = Keyword.all.map(keyword => keyword.name).join(", ")
    fail Mistake { line, message: "expected one of {keywords}, but found \"{first}\"" }
  }

  has_subject = keyword != :home
  subject = if has_subject { words.get(1) } else { "" }
  var statement = Statement {
    line,
    keyword,
    subject: subject else fail Mistake { line, message: "expected more after {first}" },
  }

  for pair in words[1 + Int(has_subject)..].chunks(2) {
    [name, value] = pair else fail statement.mistake("\"{pair[0]}\" has no value")
    if statement.unread.has(name) { fail statement.mistake("\"{name}\" is given twice") }
    statement.unread[name] = value
  }

  statement
}

pub fn Statement.mistake(self, message: Str) -> Mistake { Mistake { line: @line, message } }

// Names go into file names, CSV headers and pictures, so they're kept to what all of those can
// hold.
pub fn Statement.name(self) -> Name {
  if not @subject.bytes.all(byte => byte.is_letter() or byte.is_digit() or byte is '-' | '_') {
    fail @mistake("the name \"{@subject}\" may only have A to Z, a to z, digits, - and _")
  }

  @subject
}

// Says that a setting is given, and hasn't been read yet.
pub fn Statement.has(self, name: Str) -> Bool { @unread.has(name) }

// Reads a setting, which is required unless it has a default. `expected` describes what `parse`
// accepts.
pub fn Statement.setting<T: Copy + Owned>(
  edit self,
  name: Str,
  expected: Str,
  default: T?,
  parse: fn(Str) -> T?,
) -> T {
  value = @unread.swap_remove(name) else { return default else fail @mistake("{name} is missing") }

  parse(value) else fail @mistake("{name} must be {expected}, not \"{value}\"")
}

pub fn Statement.number(edit self, name: Str, low: F64, high: F64, default: F64? = none) -> F64 {
  @setting(name, "a number from {low} to {high}", default, text => {
    number = try text.to_float()
    if low <= number <= high { number } else { none }
  })
}

pub fn Statement.whole(edit self, name: Str, low: Int, high: Int, default: Int? = none) -> Int {
  @setting(name, "a whole number from {low} to {high}", default, text => whole_in(text, low, high))
}

pub fn Statement.whole_subject(self, low: Int, high: Int) -> Int {
  whole_in(@subject, low, high)
    else fail @mistake("expected a whole number from {low} to {high}, not \"{@subject}\"")
}

pub fn whole_in(text: Str, low: Int, high: Int) -> Int? {
  number = try text.to_int()
  if low <= number <= high { number } else { none }
}

// Refuses a setting that nothing has read, since it's probably misspelled.
pub fn Statement.finish(self) {
  if @unread.keys().first() is some(name) {
    fail @mistake("{@keyword.name} has no setting called \"{name}\"")
  }
}
