// A set of registers. Unlike a BitSet, it doesn't allocate.
import ./bytecode { Register }

pub type RegisterSet { words: [u64; 4] }

pub fn RegisterSet.new() -> RegisterSet { RegisterSet { words: [0; 4] } }

pub fn RegisterSet.has(self, register: Register) -> Bool {
  (@words[register / 64] & bit(register)) != 0
}

pub fn RegisterSet.add(edit self, register: Register) { @words[register / 64] |= bit(register) }

pub fn RegisterSet.remove(edit self, register: Register) { @words[register / 64] &= ~bit(register) }

pub fn RegisterSet.add_all(edit self, other: RegisterSet) {
  for at in 0..4 { @words[at] |= other.words[at] }
}

pub fn RegisterSet.retain_all(edit self, other: RegisterSet) {
  for at in 0..4 { @words[at] &= other.words[at] }
}

fn bit(register: Register) -> u64 { u64(1) << (register % 64) }
