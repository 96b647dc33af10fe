// Refuses a release in which a revert might take back too much or too little. A canceled change
// leaves no trace in the changelog, so a wrong guess would go unnoticed.
import ./change { Change }
import ./mistake { Mistake }

pub fn check(changes: [Change]) {
  if changes.first_where(each => each.is_unclear) is some(revert) {
    fail Mistake {
      origin: revert.origin,
      message: "it isn't clear what this reverts, so list just those tickets right after its verb, or write a revert for each",
    }
  }
}
