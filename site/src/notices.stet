// What the page goes on saying after a press: that a pin was refused, or what a correction took
// from an item. None of it is saved.
import ./rules/book { Book }
import ./rules/eligibility { Obstacle }
import ./rules/loss { Loss }
import ./rules/meeting { ItemId }

// `serial` tells a refusal from an earlier one that says the same.
pub data Refusal { item: ItemId, name: Text, obstacle: Obstacle, serial: Int }

// The pin that was just refused, until it's dismissed or the book changes.
pub var refusal: Refusal? = none

var refusals_so_far = 0

pub fn show_refusal(item: ItemId, name: Str, obstacle: Obstacle) {
  @refusals_so_far += 1
  @refusal = Refusal { item, name, obstacle, serial: @refusals_so_far }
}

pub fn dismiss_refusal() { @refusal = none }

// Each stays until it's dismissed, its item has the pin or the checker again, or the book is
// replaced.
pub var losses: List<Loss> = []

pub fn show_losses(lost: [Loss]) { @losses.extend(lost) }

pub fn dismiss_loss(loss: Loss) { @losses.retain(other => other != loss) }

pub fn clear_losses() { @losses.clear() }

// Takes down what's out of date, whenever this tab or another saves the book.
pub fn follow(book: Book) {
  @refusal = none
  @losses.retain(loss => loss.still_stands(book))
}
