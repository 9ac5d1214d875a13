// Errors that several routes give, each in its own words.
import error

pub fn edit_conflict(why: error.Sentence) -> error.Error {
  error.conflict(why, code: "edit_conflict")
}

pub fn already_designer() -> error.Error { is_designer("You're already its designer.") }

pub fn keeps_designer() -> error.Error { is_designer("A sheet keeps its designer.") }

fn is_designer(why: error.Sentence) -> error.Error { error.conflict(why, code: "is_designer") }
