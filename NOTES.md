# Notes

## Open questions about the spec
- **Is a source "unchanged" if it was corrected and then changed back?** We say no. Its translations await another look, which takes one click.
- **If a translator finds that their words are still right, must everyone below look too?** We say no. Their source is current again and its words never changed, so they're current again at once.
- **Should visitors be shown a version that awaits another look?** We show it, clearly marked, with the nearest current version above it in the chain. Hiding it would leave some people with nothing that they can read.
- **May a coordinator change a translation?** Only in a language that they've been assigned, like anyone else. They can assign themselves.
- **Should a late "It's still right" undo a colleague's newer check?** It does, since it's marked against the wording that was seen, and so the version is flagged again. We could refuse it instead.
- **Should a translator be told when a colleague's words arrive in their open form?** Only if they've typed. Otherwise the form just shows the new words, and "It's still right" vouches for those. We could stop that press once.
- **Should "Post again" check that its coordinator has seen the latest wording?** It doesn't, so from an old screen it publishes what a colleague wrote while the phrase was down. Delete does check.
- **Should the samples be offered once a center has phrases of its own?** They're offered whenever nothing is posted, and one press publishes five made-up notices. We could offer them only while there's no phrase at all.
- **Should there be a limit on a translator's saves?** There's none, and the history keeps them all. README.md says what that can cost.

## Rules that must always hold
Who may see and do what:

| Person | Sees | May |
|-|-|-|
| A visitor, or a volunteer with no language yet | Every posted phrase in every language, its chain, and which versions are current | Change nothing but their own account |
| A translator, who is a volunteer with a language | Also what changed, who changed it, their notes, and the phrases that are taken down | Translate into their own languages |
| A coordinator | Also everyone's email address and languages | Write, correct, take down and delete phrases. Add languages, invite people and assign them |
| An admin | The same | Also give out roles |

1. A translation is current only if its source is current, and hasn't changed since it was translated or last checked.
2. Correcting any wording flags everything that was translated from it, directly or through other languages.
3. Nobody changes a translation unless they're assigned to its language.
4. Only a coordinator writes or corrects an original, or changes the phrases, the languages or who is assigned to them.
5. Work is marked against the source wording that its translator saw, even if a newer one has been saved since. It's never marked against a wording that doesn't exist yet.
6. Every translation leads back to the original. None is translated from itself, however long the way round.
7. Nobody's save overwrites words that they haven't seen.
8. Every change to a version is in its phrase's history, which is never rewritten. It goes only when the whole phrase is deleted.
9. Visitors never learn who the volunteers are, what they wrote in their notes, or what a phrase says once it's taken down.

## Other rules
- A version whose own source has changed is "Awaiting another look". One further down is "Waiting on its source". The notice board calls both by the first name, in the reader's language if a coordinator has entered that.
- A translator may work from a source that isn't current, and may change source at any time. A new translation starts from the source that they last used.
- If a source is corrected while someone works from it, their screen keeps the old wording until they ask for the new one, even if they look at another source in between. After a reload, typing that was meant for another wording is quoted in a notice, and isn't put back in the form.
- Spaces at either end of a wording, and how an accent is encoded, aren't corrections. Nor is a new title or topic.
- A wording has up to 2,000 characters, a title 60 and a note 300.
- A wording, title, name or label that has only invisible characters, such as a direction mark, counts as blank.
- A phrase may be written in any listed language, and its original stays in that one.
- Notices go by topic, and then oldest first. The board opens in the language of the oldest.
- A phrase that's taken down leaves the board, the desks and the totals. The team can still open it by its address, and translate it.
- A phrase is deleted only once it's down, and not if a version has changed since the coordinator saw it.
- No two languages share a code or a name, and a code never changes. A language can be removed only while no phrase has a version in it.
- Someone who loses a language can no longer change it, but what they translated stays.
- A click outside a form's dialog does nothing, and Escape asks before it discards what's been entered. Cancel doesn't ask.
