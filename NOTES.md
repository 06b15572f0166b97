# Notes
README.md explains the words that these use. Comments in the code cite the rules by number.

## Rules that must always hold
Who may see and do what:

| Person | Sees | May |
|-|-|-|
| A visitor, or a volunteer with no language yet | Every posted phrase in every language, its chain, and which versions are current | Change nothing but their own account |
| A translator, who is a volunteer with a language | Also what changed, who changed it, their notes, every doubt, and the phrases that are taken down | Translate into their own languages, and answer the doubts about those. Doubt any version, and withdraw their own doubt |
| A coordinator | Also everyone's email address and languages | Write, correct, take down and delete phrases. Answer a doubt about an original, and dismiss any. Add languages, invite people and assign them |
| An admin | The same | Also give out roles |

1. A translation is shown or offered as current only if it has no open doubt, and its source is current and hasn't changed since it was translated or last checked. So a correction, or a doubt about a translation, flags everything below it, directly or through other languages.
2. Only someone who is assigned to a language changes a translation in it, and only a coordinator writes or changes an original. Putting a wording back is such a change. Only a coordinator changes the phrases, the languages or who is assigned to them. Only an admin changes a role, or invites anyone but a volunteer.
3. Work is marked against the source wording that its translator saw, even if a newer one has been saved since. Nothing is marked against a wording that doesn't exist yet.
4. A check made beside a wording that has since been corrected never flags a version that was current.
5. What's put back is exactly the words of the entry that was chosen, marked against the source wording that the entry names.
6. Every translation leads back to the original. None is translated from itself, however long the way round.
7. Nobody's save overwrites words that their form hasn't shown them, however long the wording.
8. "Post again" never publishes a title or an original that its coordinator hasn't been shown.
9. A doubt is closed only once, by someone who may close it and who has been shown it.
10. Every change to a version, and each doubt's raising and closing, is in its phrase's history, with who did it and when. That's never rewritten, and goes only when the whole phrase is deleted.
11. Nobody outside the team learns who the volunteers are, what they wrote in their notes, who raised a doubt, its reason or its answer, or what a phrase says once it's taken down.
12. A wording reads in the same order for its writer, its translators and visitors, with changes marked or not.
13. Searching a board for a wording, just as it was typed, finds its notice.

## Other rules
Statuses and the board:
- The board calls every flagged version "Awaiting another look", in the reader's language if a coordinator has entered that.
- A source that's corrected and then changed back still flags its translations.
- Spaces at either end of a wording, and how an accent is encoded, aren't corrections. Nor is a new title or topic.
- Notices go by topic, and then oldest first. The board opens in the language of the oldest.
- Both searches ignore case, accents and how a letter is encoded, including ligatures and Arabic presentation forms. Any run of spaces and line breaks is one space. Notices looks for the words one after another, and Phrases for each of them in the title or the original.

Sources:
- A translator may work from a source that isn't current, and may change source at any time.
- A new translation, and its card on the desk, start from the source of that person's latest translation, correction or check on the workbench in that language, or from the original if the phrase has no such version. A check counts even if it's left out of the history, and so does work on a phrase that's since been deleted. Work on an original doesn't, and nor does putting back.
- If a source is corrected while someone works from it, their screen keeps the old wording until they ask for the new one, even if they look at another source in between. After a reload, typing that was meant for another wording is quoted in a notice, and isn't put back in the form.
- "It's still right" is refused if the source wording on the screen has since been corrected, and the version is already marked against a later wording of that source, or the latest wording of another. The screen says why, and keeps the note.

A colleague's new words, on the workbench or in "Correct the original":
- If the box is untouched, they enter it, and are announced beside it, with what changed. On the workbench, the next "It's still right" saves nothing and asks for them to be read, and each further change stops it once again. A box is untouched while it has none of its user's own unsaved words, even if they've typed a note.
- Otherwise the form shows them whole, with what has changed since the typing began, and then the latest change by itself if there were several. The next save is stopped until its user chooses whose to keep, and each further change stops it again, even one that was changed back. Their typing and note stay.
- A check that changes nothing and has no note is left out of the history, unless it's of words that entered an untouched box.

Forms:
- A wording has up to 2,000 characters, a title 60, and a note, a reason or an answer 300.
- A wording, title, name, label, reason or answer that has only invisible characters, such as a direction mark, counts as blank.
- A click outside a form's dialog does nothing, and Escape asks before it discards what's been entered. Cancel doesn't ask.

Phrases, languages and people:
- A phrase may be written in any listed language, and its original stays in that one.
- A phrase that's taken down leaves the board, the desks and the totals. The team can still open it by its address, translate it, put a wording back, and raise and close doubts. Its doubts and their outcomes are on no desk, list or count until it's posted.
- "Post again" is refused just when the title, the topic or the original's words differ from what the screen showed at the press. The coordinator is told why, and shown the phrase as it stands.
- A phrase is deleted only once it's down, and not if a version or its status has changed since the coordinator saw it. Its doubts go with it.
- "Load sample notices" is offered only while there's no phrase at all, posted or not. Once there is one, a press from an old screen loads nothing, and says why.
- No two languages share a code or a name, and a code never changes. A language can be removed only while no phrase has a version in it.
- If someone loses a language or leaves the team, what they translated stays, and their doubts stay open.

The order of words:
- Wherever a wording is shown, a line with no letters reads from left to right, in any script's digits. Any other line has its language's direction.
- Where changes are marked, the old wording is shown whole above the new one, in every language. A line break that was added or removed is marked with ¶.
- Under the box where a wording is written, a preview has the order that visitors will get. It's there once something is typed in a right-to-left language, and in any other if a line with no letters has more than ASCII.

Doubts:
- A doubt needs a reason, and so does its dismissal. A person has at most one open on each version.
- A doubt is refused if the wording on the screen has since been corrected, even if it was changed back. The dialog shows the new wording and keeps the reason, which can be sent once they choose to go on with that wording. The same goes for saying that an original is still right.
- A translation with an open doubt is "In doubt", whatever its source's state. The coordinators' totals and anyone outside the team have it as "Awaiting another look". A doubt about an original flags nothing, and is on no translator's desk.
- A doubted translation heads its translators' desks, with its reasons oldest first, and counts once beside "My desk". Coordinators have every open doubt on Doubts, oldest first, where those about an original are marked.
- New words close a version's doubts, and any note is the answer. So does "It's still right", which needs a note if it would close one. A new title or topic closes nothing, even with a note.
- A save closes only the doubts that its form opened with, and any later one that was taken up when it was announced. A reload opens the form afresh. A doubt that outlasts a correction is shown with the words that it was about.
- Withdrawing or dismissing a doubt that's already closed changes nothing, and says so. A save just passes over it.
- When someone else closes a doubt, its raiser's desk has the outcome and any answer until they clear it. That doesn't count beside "My desk".

Putting a wording back:
- "Put this back" is on each entry that wrote, corrected or checked a version, if its words differ from the version's, for those who may change that version. An entry that put a wording back counts as a correction, and a doubt's entries don't count.
- It asks first, with how the words will change, the version's open doubts and an optional note. Afterward it gives the version's status.
- It's a correction by whoever pressed, so it takes the next number, flags what's below it and closes doubts as new words do. Its entry says which wording was put back. An original keeps its title and topic.
- It's refused if the version's words differ from those that the dialog opened with. The dialog shows the change and keeps the note, which can be sent once they choose to go on with the new wording.
- It's also refused if the version already has those words, if they're from an early release and have only invisible characters, or if the entry's source is now translated from this version, which would make a loop.
