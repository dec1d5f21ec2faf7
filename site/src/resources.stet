// Memory and processors, which machines have and services need.
import json { Json }

pub table Resource | label: Str   | unit: Str {
  memory           | "Memory"     | "GiB"
  processors       | "Processors" | "CPU"
}

// Amounts are exact decimals, so that ten copies of 0.1 fill one processor, and no more or less.
pub type Exact = Decimal(3)
pub type Amount = Exact where 0 < it <= 1_000_000, "must be from 0.001 to 1,000,000"

pub data Resources is Json { memory: Amount, processors: Amount }

// Sums and differences of amounts are counted in thousandths of their unit.
pub fn Resources.thousandths(self, resource: Resource) -> Int {
  match resource {
    :memory => @memory.units
    :processors => @processors.units
  }
}

// A key to sort by. Memory decides, and then processors.
pub fn Resources.largest_first(self) -> (Int, Int) { (-@memory.units, -@processors.units) }

// Writes an amount without any zeros at the end of its fraction.
pub fn figure(thousandths: Int) -> Text {
  require thousandths >= 0

  (whole, fraction) = (thousandths / 1000, thousandths % 1000)
  if fraction == 0 { return "{whole}" }
  var text = "{whole}.{fraction.zero_pad(3)}"
  while text.ends_with("0") { text.truncate(text.size - 1) }
  text
}

// Reads what someone typed. A comma is refused, since "1,024" means different things in different
// countries.
pub fn read_amount(typed: Str) -> Amount? {
  text = typed.trim()
  Amount.of(try Exact.read(if text.starts_with(".") { "0{text}" } else { text }))
}

pub fn Resource.quantity(self, thousandths: Int) -> Text { "{figure(thousandths)} {@unit}" }

pub fn Resources.summary(self) -> Text {
  Resource.all.map(resource => resource.quantity(@thousandths(resource))).join(" · ")
}

expect [0, 5, 250, 1500, 10_000].map(figure) == ["0", "0.005", "0.25", "1.5", "10"]
expect Resources { memory: 4, processors: 0.5 }.summary() == "4 GiB · 0.5 CPU"
expect read_amount(each(" 0.5 ", ".5", "0.500")) == 0.5
expect read_amount(each("", ".", "0", "-1", "1,024", "0.0001", "1000000.001")) is none
