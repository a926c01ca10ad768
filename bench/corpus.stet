// Makes up the texts of an export: short fields, notes and documents.

import random { Rng }

// Texts that are stored end to end.
pub type Texts { bytes: List<u8> = [], ends: List<u32> = [] }

pub fn Texts.count(self) -> Size { @ends.size }

pub fn Texts.total_size(self) -> Size { @bytes.size }

pub fn Texts.each<E>(self, visit: fn(Size, [u8]) fails E) fails E {
  var start: Size = 0
  for index, end in @ends {
    visit(index, @bytes[start..end])
    start = end
  }
}

// Adds texts until there are `total` bytes of them.
fn texts_of(total: Size, next: fn() -> Text) -> Texts {
  var texts = Texts {}
  texts.bytes.reserve_exact(total)
  while total - texts.bytes.size >= 4 {
    text = next()
    texts.bytes.extend(text.first_bytes(total - texts.bytes.size))
    texts.ends.push(u32(texts.bytes.size))
  }

  texts
}

// Names, addresses, numbers and paths, of 4 to 100 bytes.
pub fn fields(total: Size) -> Texts {
  var rng = random.new(1)
  texts_of(total, () => copy field(edit rng).first_bytes(100))
}

// Prose of 100 bytes to 8 KB. One note in five is in an accented or non-Latin script.
pub fn notes(total: Size) -> Texts {
  var rng = random.new(2)
  texts_of(total, () => {
    words = if rng.below(5) == 0 { scripts[rng.below(scripts.size)] } else { english }
    text_of(any_size(edit rng, 100, 8 << 10), () => sentence(edit rng, words))
  })
}

// Logs, prose, markup and JSON, of 64 KB to 16 MB.
pub fn documents(total: Size) -> Texts {
  var rng = random.new(3), count = 0
  texts_of(total, () => {
    count += 1
    text_of(any_size(edit rng, 64 << 10, 16 << 20), () => match count % 4 {
      0 => log_line(edit rng)
      1 => sentence(edit rng, english)
      2 => markup_line(edit rng)
      else => json_line(edit rng)
    })
  })
}

// Each doubling of the size is as likely as the next.
fn any_size(edit rng: Rng, low: Size, high: Size) -> Size {
  (F64(low) * (F64(high) / F64(low)).pow(rng.float())).to_int_clamped(low, high)
}

fn text_of(size: Size, piece: fn() -> Text) -> Text {
  var text = ""
  while text.size < size { text.add(piece()) }
  text.first_bytes(size)
}

fn field(edit rng: Rng) -> Text {
  match rng.below(8) {
    0 | 1 => "{pick(edit rng, given_names)} {pick(edit rng, family_names)}"
    2 => "{1 + rng.below(9999)} {pick(edit rng, family_names)} Street, {pick(edit rng, towns)}"
    3 => "{pick(edit rng, english)}.{pick(edit rng, english)}{rng.below(100)}@example.com"
    4 => "{1000 + rng.below(10.pow(4 + rng.below(8)))}"
    5 => "{10 + rng.below(100_000)}.{rng.below(100).zero_pad(2)}"
    6 => "/home/{phrase(edit rng, 1 + rng.below(14), "/")}.txt"
    else => match rng.below(8) {
      0 => `C:\Users\` + phrase(edit rng, 1 + rng.below(8), `\`)
      1 => "{pick(edit rng, given_names)} \"{pick(edit rng, english)}\" & Sons"
      else => "{phrase(edit rng, 1 + rng.below(12), "_")}-{100 + rng.below(900)}"
    }
  }
}

fn sentence(edit rng: Rng, words: [Text]) -> Text {
  var text = pick(edit rng, words)
  for _ in 0..3 + rng.below(18) {
    word = pick(edit rng, words)
    text.add(match rng.below(200) {
      0..=1 => " \"{word}\""
      2 => "\t{word}"
      3..=5 => " {word}'s"
      6..=21 => ", {word}"
      else => " {word}"
    })
  }

  text + [". ", ". ", ". ", "? ", "; ", ".\n", ".\n", ".\n\n"][rng.below(8)]
}

fn log_line(edit rng: Rng) -> Text {
  "2027-01-07T10:{rng.below(60).zero_pad(2)}:{rng.below(60).zero_pad(2)}Z "
    + ["INFO", "WARN", "DEBUG"][rng.below(3)]
    + " [worker-{rng.below(16)}] \"GET /{phrase(edit rng, 1 + rng.below(4), "/")}\" "
    + "status=200 bytes={rng.below(100_000)} {phrase(edit rng, 1 + rng.below(8), " ")}\n"
}

fn markup_line(edit rng: Rng) -> Text {
  words = phrase(edit rng, 1 + rng.below(6), " ")
  match rng.below(4) {
    0 => "<li class=\"{pick(edit rng, english)}\">{words}</li>\n"
    1 => "<a href=\"/{pick(edit rng, english)}?page={rng.below(100)}\">{words}</a>"
    2 => "  <td>{words} &amp; {pick(edit rng, english)}</td>\n"
    else => "<p>{words} <b>{pick(edit rng, english)}</b></p>\n"
  }
}

fn json_line(edit rng: Rng) -> Text {
  key = pick(edit rng, english)
  words = phrase(edit rng, 1 + rng.below(6), " ")
  match rng.below(5) {
    0 => "\{\"{key}\": {rng.below(1_000_000)}, \"text\": \"{words}\"},\n"
    1 => "  \"{key}\": [\"{words}\", {rng.below(1000)}],\n"
    2 => "  \"{key}\": \"{words}\\n\\\"{pick(edit rng, english)}\\\"\",\n"
    else => "  \"{key}\": \"{words}\",\n"
  }
}

fn phrase(edit rng: Rng, count: Size, separator: Str) -> Text {
  List.filled_by(count, _ => pick(edit rng, english)).join(separator)
}

fn pick(edit rng: Rng, words: [Text]) -> Text { words[rng.below(words.size)] }

fn words_of(text: Str) -> List<Text> { text.words().map(word => "{word}") }

const given_names = words_of(
  "Ada Benjamin Chloé Dmitri Eleanor Femi Grace Hiroshi Ian Maria Noor Oliver Priya Sam Tomas Wei"
)

const family_names = words_of(
  "Anderson Brown Chen Davis Fitzgerald Garcia Ivanov Jones Kim Lee Müller Nguyen O'Brien Okafor Patel Robinson Smith Taylor Williams Young"
)

const towns = words_of("Leeds Springfield Portland Wellington Bath Sacramento Aberdeen Cork")

const english = words_of("""
  the of and to a in is that it was for on are as with they at be this from have or by one had not
  but what all were when we there can an your which their said if will each about how up out them
  order customer delivery invoice account payment because between important warehouse morning
  returned question following information schedule report number people through before another
  """)

const scripts: List<List<Text>> = [
  words_of(
    "le la de et à un été déjà très après livraison reçu commande où für größe über die und"
  ),
  words_of("и в не на что заказ доставка клиент счёт оплата вопрос склад утром был для это"),
  words_of("και το να της παραγγελία πελάτης πληρωμή ερώτηση είναι από για"),
  words_of(
    "注文 お客様の 配送は 請求書を 支払い 倉庫に あります 明日の朝 確認しました 订单 已经发货"
  ),
]
