// Runs a stack of layers as a few passes over the text.
//
// Layers that follow each other amount to one code, so they share a pass. But spellings can double
// in size with each layer, so a new pass starts once they'd outgrow the writer's slots.

import ./code { Code }
import ./measure { Measure }
import ./reader { Reader }
import ./writer { Writer, slot_size }

type Pass { writer: Writer, reader: Reader }

fn Pass.new(take code: Code) -> Pass { Pass { reader: Reader(code), writer: Writer(code) } }

// The passes are in the order that they escape in, and the measure is of them all.
pub type Passes { list: List<Pass>, pub readonly measure: Measure } where list.size > 0

pub fn Passes.new(take code: Code) -> Passes {
  Passes { measure: Measure().after(code), list: [Pass(code)] }
}

pub fn Passes.then(take self, outer: Passes) -> Passes {
  var measure = outer.measure
  for pass in reverse @list { measure = measure.after(pass.writer.code) }

  var list = take @list
  last = list.size - 1
  if list[last].writer.code.then(outer.list[0].writer.code, slot_size) is some(code) {
    list[last] = Pass(code)
    list.extend(outer.list[1..])
  } else {
    list.extend(outer.list)
  }

  Passes { list, measure }
}

// Appends the escaped text, which the caller has found to be `size` bytes.
pub fn Passes.write(self, edit out: List<u8>, text: [u8], size: Size) {
  if @list.size == 1 { return @list[0].writer.append(edit out, text, size) }

  // No pass shortens the text, so `size` is enough for each of them.
  var current = List<u8>(), next = List<u8>()
  @list[0].writer.append(edit current, text, size)
  for pass in @list[1..@list.size - 1] {
    next.clear()
    pass.writer.append(edit next, current, size)
    swap(edit current, edit next)
  }

  @list[@list.size - 1].writer.append(edit out, current, size)
}

// Appends what a well-formed start of the text stands for, and returns whether that was all of it.
// If one pass stops early, the rest still read what it got, since they may stop earlier still.
pub fn Passes.read(self, edit out: List<u8>, text: [u8]) -> Bool {
  if @list.size == 1 { return @list[0].reader.append(edit out, text) }

  var current = List<u8>(), next = List<u8>()
  var is_whole = @list[@list.size - 1].reader.append(edit current, text)
  for pass in reverse @list[1..@list.size - 1] {
    next.clear()
    if not pass.reader.append(edit next, current) { is_whole = false }
    swap(edit current, edit next)
  }

  @list[0].reader.append(edit out, current) and is_whole
}
