// The bytes in a store's files. The log is a run of steps, and the head says how much of it is
// committed. Whatever follows that part is left from a commit that never finished.
import bytes { Bytes }
import crc
import ./steps { Step }

pub data Head {
  commits: Size = 0,
  generation: Size = 0,  // Which log file is in use.
  log_size: Size = 0,
  log_checksum: u64 = 0,
}

Head is Bytes { is_saved = true }

const checksum_size = 8

pub fn Head.encode(self) -> List<u8> {
  var out = bytes.encode(self)
  out.put_le64(crc.crc64(0, out))
  out
}

// Returns none if the bytes are damaged.
pub fn decode_head(saved: [u8]) -> Head? {
  if saved.size < checksum_size { return none }
  body = saved[..saved.size - checksum_size]
  if saved.le64(body.size) != crc.crc64(0, body) { return none }
  bytes.try_decode<Head>(body)
}

// Returns the head of this log once it has these bytes too.
pub fn Head.extended(self, added: [u8]) -> Head {
  Head { ..self, log_size: @log_size + added.size, log_checksum: crc.crc64(@log_checksum, added) }
}

// These bytes are the whole of the log that this head refers to, going by their checksum.
pub fn Head.matches(self, log: [u8]) -> Bool {
  log.size == @log_size and crc.crc64(0, log) == @log_checksum
}

pub spec fn Head.has_log_of(self, other: Head) -> Bool {
  self == Head { ..other, commits: @commits }
}

// The log begins with bytes that match this head. Claims use this to judge the code that calls
// `matches`, so keep the two apart.
pub spec fn Head.is_start_of(self, log: [u8]) -> Bool {
  @log_size <= log.size and crc.crc64(0, log[..@log_size]) == @log_checksum
}

spec fn written_steps(steps: [Step]) -> [u8] { steps.flat_map(step => bytes.written(step)) }

pub fn encode_steps(steps: [Step]) -> List<u8> {
  claim result == written_steps(steps)

  var out = List<u8>()
  for step in steps { bytes.encode_to(step, edit out) }
  out
}

// Returns none if the bytes aren't a whole number of steps.
pub fn decode_steps(saved: [u8]) -> List<Step>? {
  claim every all: List<Step> {
    if saved == written_steps(all) { result == all }
  }

  var steps = List<Step>(), at = 0
  while at < saved.size {
    invariant every all: List<Step> {
      if saved == written_steps(all) {
        steps.size <= all.size and steps == all[..steps.size] and at == written_steps(steps).size
      }
    }

    steps.push(try bytes.try_decode_at<Step>(saved, edit at))
  }

  steps
}

pub proof fn head_reads_back(head: Head) { claim decode_head(head.encode()) == head }

// Once more steps are added to a log, it has them all, and the head is that of the whole log.
pub proof fn extended_log_reads_back(earlier: List<Step>, later: List<Step>, log: List<u8>) {
  require log == encode_steps(earlier) + encode_steps(later)
  claim every both: List<Step> {
    if both == earlier + later { decode_steps(log) == both }
  }

  claim Head {}.extended(encode_steps(earlier)).extended(encode_steps(later))
    == Head {}.extended(log)
}

test "a head reads back" (head: Head) { expect decode_head(head.encode()) == head }

test "a head that's cut short or has a changed bit is refused" (head: Head) {
  saved = head.encode()
  for at in 0..saved.size {
    expect decode_head(saved[..at]) is none
    for bit in 0..8 {
      var damaged = copy saved
      damaged[at] ^= u8(1) << bit
      expect decode_head(damaged) is none
    }
  }
}

test "steps that were added in two pieces read back as one run" (a: List<Step>, b: List<Step>) {
  expect decode_steps(encode_steps(a) + encode_steps(b)) == a + b
  expect Head {}.extended(encode_steps(a)).extended(encode_steps(b))
    == Head {}.extended(encode_steps(a + b))
}
