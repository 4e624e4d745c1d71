// Why a call, a definition or a removal was refused.
import ./hierarchy { TypeId }

// The types of a call or a version, with a text for people such as "collide(Circle, Shape)".
pub data Signature { types: List<TypeId>, text: Text }

// No version accepts the call's arguments. With `is_next`, none comes after the call's types.
pub data NoVersion { call: Signature, is_next: Bool = false }

// Several versions accept the call's arguments, and none is the most specific. The rivals are the
// ones that no other is more specific than, in the order of their types' ids. With `is_next`, the
// tie is over which comes after the call's types.
pub data Ambiguous { call: Signature, rivals: List<Signature>, is_next: Bool = false }

pub data WrongArity { function: Text, expected: Int, given: Int }
pub data DuplicateVersion { signature: Signature }
pub data UndefinedVersion { signature: Signature }
pub data TableTooLarge { function: Text, max_cells: Int }

NoVersion is Shown {
  fn text(self) -> Text {
    if @is_next {
      "no version comes after {@call.text}"
    } else {
      "no version applies to {@call.text}"
    }
  }
}

Ambiguous is Shown {
  fn text(self) -> Text {
    sought = if @is_next { "the version after {@call.text}" } else { @call.text }
    "{sought} is ambiguous between {@rivals.map(rival => rival.text).join(" and ")}"
  }
}

WrongArity is Shown {
  fn text(self) -> Text {
    "{@function} takes {@expected.with_noun("argument", "arguments")}, not {@given}"
  }
}

DuplicateVersion is Shown {
  fn text(self) -> Text { "{@signature.text} can't be defined twice" }
}

UndefinedVersion is Shown {
  fn text(self) -> Text { "{@signature.text} isn't defined" }
}

TableTooLarge is Shown {
  fn text(self) -> Text {
    "the table of {@function} would exceed max_cells, which is {@max_cells}"
  }
}
