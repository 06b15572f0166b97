# Reviews

## 2027-01-08, at 40b4da3
Two bugs, and neither loses data. I saw no wrong status, no leak and no unseen overwrite.

### What I tried
- **The built server:** eight callers saving, doubting and putting back at once, with a `kill -9` in the middle. Each of the 513 put-backs that was acknowledged was in the history once, with its entry's words and source. Also a visitor's calls, extreme wording numbers, 13,000 saves of one version, and chains of up to 70 languages.
- **The page, in scenes:** a colleague's save during typing, followed by a reload, Back, a closed tab or a restart. Lost replies, a minute's outage, a board left offline, and a delete that races a correction.
- **The page, in Chromium:** odd wordings (a byte order mark, line separators, direction marks, 2,000 four-byte characters) through saving, checking, putting back and deleting. The marked changes in 18 pairs of wordings, a dialog whose row moves, the longest wording on a phone, printing, and 1,800 random steps.

### Bugs, worst first
**1. In a right-to-left language, "what changed" shows a different time from the one that was saved.**
- *Input:* add Arabic, written from right to left. Write a phrase in it, and translate that into French. Correct the Arabic from the first line below to the second, and open the French translator's desk in a real browser.

      نفتح الساعة 9:15
      نفتح الساعة 10:15

- *Right answer:* the new time reads 10:15, as it does wherever the wording is shown whole. SPEC.md says that translators "see what changed", and the ticket that the dialog shows "how the words will change".
- *What it did:* from left to right it drew `15:`, then `10` as added, then `9` as removed. So the new time reads **15:10**, with no warning. The desk has no other copy of the source's words.
- The same happens in Hebrew, and with Arabic digits. A change from 1/2 to 1/4 reads **4/1**, and one from `info@center.org` to `help@center.org` reads `center.org@help`. A date's parts are reversed too.
- The workbench and "Put this back" draw it the same way: 11:10 read 10:11, and 9:10 read 10:9.
- The page's text is in the right order, so only a picture or the pieces' positions show this.

**2. Correcting an original makes a coordinator's usual source be forgotten.** This is minor.
- *Input:* Cora coordinates, and is assigned to English. Phrases A and B are written in French, and Ana puts both into Spanish. Cora translates A into English from the Spanish, and B's workbench now starts her from the Spanish. She then corrects the English original of a third phrase, and opens B in English again.
- *Right answer:* it starts from the Spanish. NOTES.md says "A new translation starts from the source that they last used", and she has used no other since.
- *What it did:* B's workbench, and its card on her desk, had the French.

### For the owner to decide
I saw each of these, and each may be what you want.
- **One translator can close a phrase's history for everyone,** and "Put this back" goes with it. It opened after 8,000 saves of the longest wording, as a 131 MB reply, and was refused after 11,000, where README.md says some 12,000. A script made those saves in under three minutes. Should saves be limited, or the history be sent in pages?
- **A phrase with a very long chain can't be deleted.** With the longest wordings, labels and language names, all in four-byte characters, a chain of 50 languages was deleted. One of 60 got "the request is too large", where README.md says that 60 fits.
- **"Put this back" goes through if the words were changed and changed back** while it asked (8, 7, and 8 again), and shows no notice. NOTES.md says that it's refused if they "have changed", and a doubt is refused in that case. The words that it replaced had been seen.
- **A second press after an outage repeats the first one's answer.** Ana's put-back was saved but its replies were lost for a minute, and Eva entered "Abrimos a las 8" again. Ana's dialog offered 8 to 9, she pressed, and she was told "The wording is back". The Spanish stayed at 8.
- **Putting back changes the presser's usual source,** which is NOTES.md's second question. Eva, who had only worked from English, put back Ana's words from the French. Her next new translation started from the French.
- **A new title with a note is recorded as "cora checked the English",** though she only renamed the phrase.
- **Closing the page while the samples load** left two of them on the public board, and the rest were no longer offered.

## 2027-01-08, a second review, at 2b5cd97
Four more bugs, all on the page. The first lets a colleague's correction be undone unseen, though it stays in the history. The code hasn't changed since the review above, so its two bugs are still open. I saw no leak, and no wrong status from the server.

### What I tried
All of it was on the built server, and the page was in Chromium.
- **Two people in one form:** short and long wordings, "Keep mine" and "Use theirs", a third save in between, and typing before the page's script has come.
- **Presses and tabs:** a double click or tap on "Take down", a double click on "Clear", Cancel, ten tabs at once, and a phrase that's added while "New phrase" is open.
- **Accounts:** a shared computer, being disabled or unassigned with a screen open, and inviting or withdrawing someone of a higher rank or with an account.
- **Networks and releases:** replies that are slow, held or lost, and a 45-second outage. Data and an open page from two earlier releases, going back to those, and two servers on one folder. An earlier release refused the data once it had a put-back.
- **Text and size:** searches in 11 languages, marked changes in 14 more pairs, and the main screens with 150 phrases in 25 languages. The slowest, a desk with all 25, took some 6 seconds.

### Bugs, worst first
**1. In a wording of over 160 characters, a save can overwrite a correction that the screen never showed.**
- *Input:* Ana and Eva write Spanish, and it has the words below. Ana opens the workbench, and changes "La despensa" to "Nuestra despensa". Meanwhile Eva corrects 555-0100 to 555-0199, with the note "Wrong number". Ana presses "Save correction", reads the notice, presses "Keep mine", and saves.

      La despensa abre los martes y jueves, de 9 a 12. Traiga sus propias bolsas, un documento de identidad y un comprobante de domicilio. Si no puede venir, llámenos al 555-0100.

- *Right answer:* Ana is shown Eva's change before she can replace it. Rule 7 is "Nobody's save overwrites words that they haven't seen."
- *What it did:* it stopped her, and said `This changed to “La despensa abre … Si no puede venir, llámenos…”`. That quote is 160 characters, and all of them are the words that she started from, so it looks as if nothing has changed. Eva's number and note are nowhere in the form, and the quote can't be opened. After "Keep mine", **visitors had 555-0100 again, as "Current"**, and so did Eva's desk.
- The other button, "Use theirs", shows Eva's words only by discarding Ana's typing. "Correct the original" cuts its quote and overwrites in the same way.
- The quote did have Eva's change when Ana's own edit was nearer to it. A wording may have 2,000 characters, so most of a long one is never quoted.

**2. In a right-to-left original, visitors get a phone number in a different order from the one that its coordinator saw.**
- *Input:* add Arabic, written from right to left. Press "Write a phrase", choose Arabic, and post these two lines.

      للحجز اتصل بنا
      020 7946 0958

- *Right answer:* the board has the number as it read in her box, which from left to right was `020 7946 0958`.
- *What it did:* the board has **`0958 7946 020`**, as "Current". So do the phrase's screen and the source on a translator's workbench. A line with `+1 555 0100` becomes `0100 555 1+`.
- "Correct the original" shows it the right way round again, so there seems to be nothing to correct.
- This isn't the first review's bug, since no change is marked. It too shows only in a picture.

**3. Search doesn't find the very words that were typed, in Bengali, Hindi, Punjabi or Tamil.**
- *Input:* translate a phrase into Bengali, with the word for "time" typed as U+09B8 U+09AE U+09DF. On Notices, in Bengali, search for the same three characters, or for the whole wording as it was typed.
- *Right answer:* the notice is found. README.md says that Notices can be searched, and the word is on the screen.
- *What it did:* "No notice has those words." The notice's other words find it, and so does the same word with its last letter as U+09AF U+09BC, which looks identical.
- The same goes for words with U+09DC in Bengali, U+095B or U+095C in Hindi, U+0A36 in Punjabi, and U+0BC6 U+0BBE in Tamil. The search on Phrases missed the Bengali too.
- Two words aren't found either if there's a line break between them.

**4. The workbench can say "current" of a save that isn't.** This is rare.
- *Input:* the Spanish awaits another look, and Fay translates it into French. Her save arrives but its reply is lost, and Cora takes French from her before the page tries again.
- *Right answer:* "Saved. It won't be current until the Spanish is", which is what she's told if she keeps her language. Rule 1 says that it isn't current.
- *What it did:* "Saved. The French is current." The server had it as waiting on its source.
- A workbench from an earlier release, left open through an upgrade, gave a wrong status too. It said that the source "has since been corrected", of a save against its latest wording.

### For the owner to decide
- **A wording of just U+2800, the blank Braille pattern, is saved.** The board then has that as "Current", and offers no other language. NOTES.md says that a wording with only invisible characters counts as blank. Should this one?
- **The workbench doesn't say that a phrase has been taken down,** even if that happens while someone types. Their work is saved, and they're told that it's current.
