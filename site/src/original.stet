// Telling a phrase's original from its translations, in what the server sends.
import ../../src/phrases { ShownPhrase }
import ../../src/shown { ShownVersion }

// A translation's route has at least its source.
pub fn is_original(version: ShownVersion) -> Bool { version.route.is_empty() }

// The server sends the original first.
pub fn original_of(phrase: ShownPhrase) -> read ShownVersion { phrase.versions[0] }
