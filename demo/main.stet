// A program that uses the package. It edits a list of words in a file.

import cli
import io
import pagevec { Outcome, Problem, Vector }
import system
import ./vector_file

const record_size = 32

// Edits a list of words that's kept in a file.
type Command =
  | create(file: cli.File)  // make an empty list
  | insert(file: cli.File, position: Int, words: Words)  // insert words at a position
  | remove(file: cli.File, position: Int)  // remove a word, and print it
  | cut(file: cli.File, position: Int, count: Int)  // remove a run of words
  | replace(file: cli.File, position: Int, count: Int, words: List<Word>)  // replace a run
  | move(file: cli.File, position: Int, count: Int, to: Int)  // move a run to begin at TO
  | show(file: cli.File)  // print every word

Command is cli.Cli

type Words = List<Word> where it.size > 0

// An argument has an escape in place of each byte that isn't UTF-8, and of each byte of a character
// that's itself used as an escape.
type Unescaped = Text
  where system.raw_name_bytes(it) == it.bytes,
    "isn't UTF-8, or has a character from U+10FE80 to U+10FEFF"

type Word = Unescaped
  where it.size <= record_size and not it.ends_with(" "), "is too long, or ends with a space"

fn main() -> u8 {
  // Printing waits for a reader, which may be waiting for the file. So neither of these prints
  // while it has the lock.
  claim never uses io.File.lock except [change, show]

  command = cli.read<Command>("words") catch e { return cli.report(e) }
  match command {
    :create(file) => vector_file.create(file.path(), record_size)
    :insert(file, position, words) => {
      records = words.flat_map(word => to_record(word))
      change(file, (edit vector) => vector.insert(position, records))
    }
    :remove(file, position) => {
      record = change(file, (edit vector) => vector.remove(position))
      Console.print(to_word(record))
    }
    :cut(file, position, count) => change(file, (edit vector) => vector.cut(position, count))
    :replace(file, position, count, words) => {
      records = words.flat_map(word => to_record(word))
      change(file, (edit vector) => vector.replace(position, count, records))
    }
    :move(file, position, count, to) =>
      change(file, (edit vector) => vector.move(position, count, to))
    :show(file) => show(file)
  }

  0
}

// Makes one edit, and commits it.
fn change<T: Owned>(file: cli.File, operation: fn(edit Vector) -> Outcome<T> fails Problem) -> T {
  claim never uses Console
  claim never uses io.File.unlock  // Edits take turns.

  var list = vector_file.open(file.path())
  value = list.run(operation)
  list.commit()
  value
}

// The list may be larger than memory, so it's read a part at a time.
fn show(file: cli.File) {
  claim before Console.print {
    after io.File.lock returned _ { io.File.unlock returned _ }
  }

  var list = vector_file.snapshot(file.path())
  size = list.size()
  for start in 0..size by 10_000 {
    records = list.read(start, min(10_000, size - start))
    for record in records.chunks(list.record_size()) { Console.print(to_word(record)) }
  }
}

// A record is a word, padded with spaces.
fn to_record(word: Word) -> List<u8> { concat([word, " ".repeat(record_size - word.size)]) }

fn to_word(record: [u8]) -> Text { record.trim_end_chars(" ").utf8_lossy() }
