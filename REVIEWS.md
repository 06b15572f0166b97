# Reviews

## 2027-01-08, at 40b4da3
Two bugs, and neither loses data. I saw no wrong status, no leak and no unseen overwrite.

### What I tried
- **The built server:** eight callers saving, doubting and putting back at once, with a `kill -9` in the middle. Each of the 513 put-backs that was acknowledged was in the history once, with its entry's words and source. Also a visitor's calls, extreme wording numbers, 13,000 saves of one version, and chains of up to 70 languages.
- **The page, in scenes:** a colleague's save during typing, followed by a reload, Back, a closed tab or a restart. Lost replies, a minute's outage, a board left offline, and a delete that races a correction.
- **The page, in Chromium:** odd wordings (a byte order mark, line separators, direction marks, 2,000 four-byte characters) through saving, checking, putting back and deleting. The marked changes in 18 pairs of wordings, a dialog whose row moves, the longest wording on a phone, printing, and 1,800 random steps.

### Bugs, worst first
**1. In a right-to-left language, "what changed" shows a different time from the one that was saved.**
- *Input:* add Arabic, written from right to left. Write a phrase in it, and translate that into French. Correct the Arabic from the first line below to the second, and open the French translator's desk in a real browser.

      نفتح الساعة 9:15
      نفتح الساعة 10:15

- *Right answer:* the new time reads 10:15, as it does wherever the wording is shown whole. SPEC.md says that translators "see what changed", and the ticket that the dialog shows "how the words will change".
- *What it did:* from left to right it drew `15:`, then `10` as added, then `9` as removed. So the new time reads **15:10**, with no warning. The desk has no other copy of the source's words.
- The same happens in Hebrew, and with Arabic digits. A change from 1/2 to 1/4 reads **4/1**, and one from `info@center.org` to `help@center.org` reads `center.org@help`. A date's parts are reversed too.
- The workbench and "Put this back" draw it the same way: 11:10 read 10:11, and 9:10 read 10:9.
- The page's text is in the right order, so only a picture or the pieces' positions show this.

**2. Correcting an original makes a coordinator's usual source be forgotten.** This is minor.
- *Input:* Cora coordinates, and is assigned to English. Phrases A and B are written in French, and Ana puts both into Spanish. Cora translates A into English from the Spanish, and B's workbench now starts her from the Spanish. She then corrects the English original of a third phrase, and opens B in English again.
- *Right answer:* it starts from the Spanish. NOTES.md says "A new translation starts from the source that they last used", and she has used no other since.
- *What it did:* B's workbench, and its card on her desk, had the French.

### For the owner to decide
I saw each of these, and each may be what you want.
- **One translator can close a phrase's history for everyone,** and "Put this back" goes with it. It opened after 8,000 saves of the longest wording, as a 131 MB reply, and was refused after 11,000, where README.md says some 12,000. A script made those saves in under three minutes. Should saves be limited, or the history be sent in pages?
- **A phrase with a very long chain can't be deleted.** With the longest wordings, labels and language names, all in four-byte characters, a chain of 50 languages was deleted. One of 60 got "the request is too large", where README.md says that 60 fits.
- **"Put this back" goes through if the words were changed and changed back** while it asked (8, 7, and 8 again), and shows no notice. NOTES.md says that it's refused if they "have changed", and a doubt is refused in that case. The words that it replaced had been seen.
- **A second press after an outage repeats the first one's answer.** Ana's put-back was saved but its replies were lost for a minute, and Eva entered "Abrimos a las 8" again. Ana's dialog offered 8 to 9, she pressed, and she was told "The wording is back". The Spanish stayed at 8.
- **Putting back changes the presser's usual source,** which is NOTES.md's second question. Eva, who had only worked from English, put back Ana's words from the French. Her next new translation started from the French.
- **A new title with a note is recorded as "cora checked the English",** though she only renamed the phrase.
- **Closing the page while the samples load** left two of them on the public board, and the rest were no longer offered.
