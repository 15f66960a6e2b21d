// An input file, and the mistakes that can be found in one.

pub data Source { name: Text, text: Text }
pub data Place { file: Text, line: Int }
pub data Mistake { message: Text }

pub fn Source.place(self, line: Int) -> Place { Place { file: @name, line } }

pub fn Place.describe(self) -> Text { "{@file}:{@line}" }

pub fn Place.mistake(self, message: Str) -> Mistake {
  Mistake { message: "{@describe()}: {message}" }
}
