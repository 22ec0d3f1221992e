// What this tab has learned from its searches, which is the thinnest tip for each design and the
// quotes for the open one. It lasts until a reload.
import ./catalog { Model }
import ./changes { Change }
import ./layout { Layout, Proposal }
import ./quotes { Quotes }

pub var quotes = Quotes()

pub fn remember(shown: Layout) { @quotes.remember(shown) }

pub fn record_quote(tip: Layout, change: Change, found: Proposal, models: [Model]) {
  @quotes.record(tip, change, found, models)
}

pub fn pass_down(tip: Layout, tag: Str, models: [Model]) { @quotes.pass_down(tip, tag, models) }
