// A set of registers. Unlike a BitSet, it doesn't allocate.
import ./bytecode { Register }

pub type RegisterSet { words: [u64; 4] }

pub fn RegisterSet.new() -> RegisterSet { RegisterSet { words: [0; 4] } }

pub fn RegisterSet.has(self, register: Register) -> Bool {
  (@words[register / 64] & bit(register)) != 0
}

pub fn RegisterSet.add(edit self, register: Register) {
  claim every other: Register { @has(other) == (other == register or (old self).has(other)) }

  @words[register / 64] |= bit(register)
}

pub fn RegisterSet.remove(edit self, register: Register) { @words[register / 64] &= ~bit(register) }

pub fn RegisterSet.add_all(edit self, other: RegisterSet) {
  for at in 0..4 { @words[at] |= other.words[at] }
}

pub fn RegisterSet.retain_all(edit self, other: RegisterSet) {
  for at in 0..4 { @words[at] &= other.words[at] }
}

pub fn RegisterSet.has_all(self, other: RegisterSet) -> Bool {
  claim if result {
    every register: Register { @has(register) or not other.has(register) }
  }

  missing = (other.words[0] & ~@words[0]) | (other.words[1] & ~@words[1])
  (missing | (other.words[2] & ~@words[2]) | (other.words[3] & ~@words[3])) == 0
}

fn bit(register: Register) -> u64 { u64(1) << (register % 64) }
