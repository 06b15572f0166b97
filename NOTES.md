# Notes

## Open questions about the spec
- **Is a source "unchanged" if it was corrected and then changed back?** We say no. Its translations await another look, which takes one click.
- **If a translator finds that their words are still right, must everyone below look too?** We say no. Their source is current again and its words never changed, so they're current again at once.
- **Should visitors be shown a version that awaits another look?** We show it, clearly marked, with the nearest current version above it in the chain. Hiding it would leave some people with nothing that they can read.
- **May a coordinator change a translation?** Only in a language that they've been assigned, like anyone else. They can assign themselves.

## Rules that must always hold
Who may see and do what:

| Person | Sees | May |
|-|-|-|
| A visitor, or a volunteer with no language yet | Every posted phrase in every language, its chain, and which versions are current | Change nothing but their own account |
| A translator, who is a volunteer with a language | Also what changed, who changed it, their notes, and the phrases that are taken down | Translate into their own languages |
| A coordinator | Also everyone's email address and languages | Write, correct, take down and delete phrases. Add languages, invite people and assign them |
| An admin | The same | Also give out roles |

1. A translation is current only if its source is current, and hasn't changed since it was translated or last checked.
2. Correcting any wording flags everything that was translated from it, directly or through other languages.
3. Nobody changes a translation unless they're assigned to its language.
4. Only a coordinator writes or corrects an original, or changes the phrases, the languages or who is assigned to them.
5. Work is marked against the source wording that its translator saw, even if a newer one has been saved since. It's never marked against a wording that doesn't exist yet.
6. Every translation leads back to the original. None is translated from itself, however long the way round.
7. Nobody's save overwrites words that they haven't seen.
8. Every change to a version is in its phrase's history, which is never rewritten. It goes only when the whole phrase is deleted.
9. Visitors never learn who the volunteers are, what they wrote in their notes, or what has been taken down.

## Other rules
