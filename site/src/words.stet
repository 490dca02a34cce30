// Phrases that several views share.
import ./book { Rabbit, Reading, Sex, Wriggle }
import ./estimate { Estimate }

const still_remarks: List<Text> = [
  "sat like a statue",
  "dozed through it",
  "was busy with a dandelion",
]

const fidgety_remarks: List<Text> = [
  "twitched an ear",
  "shuffled about",
  "sniffed at the tape",
  "had an itch",
  "heard the gate",
]

const wild_remarks: List<Text> = [
  "kicked the tape across the shed",
  "was measured in midair",
  "bolted up your sleeve",
  "tried to eat the tape",
  "upset the water bowl, and you",
]

table sellers_remark(wriggle: Wriggle) -> Str {
  :still   => "seller's: sat still"
  :fidgety => "seller's: fidgeted"
  :wild    => "seller's: had a tantrum"
}

pub fn remark(reading: Reading) -> Text {
  if reading.is_sellers { return sellers_remark(reading.wriggle) }
  remarks = match reading.wriggle {
    :still => still_remarks
    :fidgety => fidgety_remarks
    :wild => wild_remarks
  }

  remarks[reading.mm.floor_mod(remarks.size)]
}

pub table sign(sex: Sex) -> Str {
  :doe  => "♀"
  :buck => "♂"
}

pub table squiggle(wriggle: Wriggle) -> Str {
  :still   => ""
  :fidgety => "?"
  :wild    => "?!"
}

pub fn title(rabbit: Rabbit) -> Text { "{rabbit.name} {sign(rabbit.sex)}" }

pub fn range(found: Estimate) -> Text { "{found.low}–{found.high}" }

pub fn nursery(mm: Int) -> Text {
  if mm > 0 { "warm, +{mm}" } else if mm < 0 { "drafty, −{-mm}" } else { "ordinary" }
}
