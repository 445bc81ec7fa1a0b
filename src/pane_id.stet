// How a pane is named, in the program and on the label that the machines use.
pub type Attempt = Int where it >= 1

// Names one piece of glass. A remake has a new attempt, so it's never taken for the broken pane.
pub data PaneId { order: Text, index: Size, attempt: Attempt }

// The label "A/2#3" is the third attempt at the second pane of order A.
pub PaneId is Shown, FromText {
  misfit = "must be a pane's label, such as A/2#1"

  fn text(self) -> Text { "{@order}/{@index + 1}#{@attempt}" }

  fn read(text: Str) -> PaneId? {
    (order, numbers) = text.cut_last('/')
    (position, attempt) = (try numbers).cut('#')
    PaneId {
      order,
      index: try Size.of(try position.parse_digits(10)?.checked_sub(1)),
      attempt: try Attempt.of(try (try attempt).parse_digits(10)),
    }
  }
}

// Whether losing this pane abandons its order.
pub fn PaneId.is_last_attempt(self, remakes: Size) -> Bool { @attempt > remakes }
