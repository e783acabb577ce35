// The kinds of linen, and counts of them.
import json { Json }

pub table Item | label: Str | singular: Str {
  sheets       | "Sheets"   | "sheet"
  towels       | "Towels"   | "towel"
}

pub type Pieces = Int where it >= 0

pub data Counts is Json { sheets: Pieces = 0, towels: Pieces = 0 }

pub fn Counts.new(sheets: Pieces, towels: Pieces) -> Counts { Counts { sheets, towels } }

pub fn Counts.get(self, item: Item) -> Pieces {
  claim result == if item is :sheets { @sheets } else { @towels }

  match item {
    :sheets => @sheets
    :towels => @towels
  }
}

pub fn Counts.total(self) -> Pieces { @sheets + @towels }

pub fn Counts.is_empty(self) -> Bool { @sheets == 0 and @towels == 0 }

// Whether there's at least as much of each item as in `other`.
pub fn Counts.covers(self, other: Counts) -> Bool {
  @sheets >= other.sheets and @towels >= other.towels
}

pub fn Counts.plus(self, other: Counts) -> Counts {
  Counts(@sheets + other.sheets, @towels + other.towels)
}

// How many more of each item there are than in `other`, which is 0 where there are fewer.
pub fn Counts.beyond(self, other: Counts) -> Counts {
  Counts(max(0, @sheets - other.sheets), max(0, @towels - other.towels))
}

pub fn Counts.at_most(self, limit: Counts) -> Counts {
  Counts(min(@sheets, limit.sheets), min(@towels, limit.towels))
}

// As in "1 sheet" or "1,200 towels".
pub fn Item.amount(self, pieces: Int) -> Text {
  "{pieces.with_commas()} {if pieces == 1 { @singular } else { @name }}"
}

// As in "3 sheets and 1 towel". An item that there's none of is left out.
pub fn Counts.in_words(self) -> Text {
  if @is_empty() { return "nothing" }
  Item.all.filter(item => @get(item) > 0).map(item => item.amount(@get(item))).join(" and ")
}

expect Counts(5, 2).beyond(Counts(3, 4)) == Counts(2, 0)
expect Counts(5, 2).at_most(Counts(3, 4)) == Counts(3, 2)
expect Counts(5, 4).covers(Counts(5, 0)) and not Counts(5, 2).covers(Counts(3, 4))
expect Counts(1200, 1).in_words() == "1,200 sheets and 1 towel"
expect Counts(0, 2).in_words() == "2 towels"
expect Counts(0, 0).in_words() == "nothing"
