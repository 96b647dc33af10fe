// Something in the notes or the changelog that the maintainer has to mend before a release.
pub data Mistake { origin: Text, message: Text }
