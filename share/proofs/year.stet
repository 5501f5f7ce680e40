// What follows from running a year.
part of year

// No loss is recovered twice: what the reinsurers leave of a storm's loss is never negative.
pub proof fn insurer_never_profits(
  details: Details,
  tower: Tower,
  entered: [Storm],
  position: Size,
) {
  require position < run(details, tower, entered).storms.size
  claim run(details, tower, entered).retained(position) >= 0

  year = run(details, tower, entered)
  ceded_fits_in_the_loss(year.covers, position, year.storms[position].loss)
}

// Each layer takes a different band of the loss, so together they take no more than there is.
proof fn ceded_fits_in_the_loss(covers: [Cover], position: Size, loss: Amount) {
  require every i in 1..covers.size { covers[i - 1].layer.top <= covers[i].layer.bottom }
  require every cover in covers {
    position < cover.payments.size and cover.payments[position] <= cover.layer.loss_within(loss)
  }

  claim covers.sum(cover => cover.layer.ceded(cover.payments[position]))
    <= min(loss, covers.last()?.layer.top else 0)

  if covers.size > 0 {
    ceded_fits_in_the_loss(covers[..covers.size - 1], position, loss)
  }
}
