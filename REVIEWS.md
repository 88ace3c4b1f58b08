# Reviews

## 2027-01-07, of commit 56c3ed6

Three bugs, all in how a restarted sentence is timed. None loses data.

**Tried on the built server, with nothing else found:**
- 21 bodies for `PATCH C`, a stranger, an assistant, a removed assistant and a repeated upload
- changes of limits racing with two assistants' uploads and with deletions, with 12 kills. Every draft
  then matched its course's limits
- million-word courses, with 50,000 reviews or a caption for each word, through changes of limits,
  accepting, a restart and deleting, and changes of limits on servers with 256 MB to 1 GB
- 2.9 million small random scripts, with no panic, and odd whitespace, marks and markup
- lessons of real prose with up to 25% of the words misheard, and up to 1,000 sentences left out or
  never spoken, and 16,000 lessons made of sentences restarted at every word

Below, each course has the default limits. Transcribed words start every 400 ms from 0 and last
350 ms, and "…" delays the rest by 12 seconds.

### Bugs

**1. A sentence that was said once moves into the next sentence's abandoned take, with no flag.**
- Script: "Agora salve o arquivo e abra o terminal. Rode o teste. Se falhar, rode o teste de novo."
- Heard: "agora salve o arquivo e abra o terminal rode o teste … se falhar rode o teste se falhar rode
  o teste de novo"
- Right: "Rode o teste." is on screen when it's spoken, from 3200, and "Se falhar," starts at 18400.
  Only the last sentence was restarted, and README.md says that its abandoned take is speech that the
  script leaves out. It comes out right if that take stops a word sooner.
- Got: one caption from 17200 to 22150, "Rode o teste." / "Se falhar, rode o teste de novo." So the
  instruction is 14 seconds late. There's no passage, and the lesson is `ready`.

**2. A restart isn't followed after a sentence that ends in ’ or », and there's no flag.**
- Script: "Aparece ‘Tudo certo.’ Vamos rodar o teste agora.", or the same with «Tudo certo.»
- Heard: "aparece tudo certo vamos rodar … vamos rodar o teste agora"
- Right: "Vamos rodar o teste agora." starts at 14000, since README.md says that an opening that's
  repeated word for word takes its time from the repeat. It does with “Tudo certo.” or 'Tudo certo.'
- Got: "Aparece ‘Tudo certo.’ Vamos rodar" from 0 to 2950, and "o teste agora." from 14800. There's no
  passage, and the lesson is `ready`.

**3. A restart isn't followed if the sentence ends in a misheard name and the next one opens alike.**
- Script: "Agora a gente importa o React. Agora a gente importa o `useState`."
- Heard: "agora a gente importa o … agora a gente importa o riéqui agora a gente importa o iuse
  esteite"
- Right: the first sentence starts at 14000, by the same rule, as it does if the second opens with
  "Depois". The exception in NOTES.md is for a sentence that's said again in full, and this one was
  only finished once.
- Got: it's shown from 0 to 3440, in the abandoned take, and nothing is on screen while it's said. It
  is flagged, for `low_agreement` and `unsure_timing`.

### For the owner to decide

The rules allow each of these, but they could hurt.

1. **Should trying other limits destroy corrections?** In the ticket's lesson, I corrected the third
   caption to start at 29000, with the lines "Depois rode npm run dev" and "no terminal." Setting
   `line_characters` to 32 dropped that, though those are the very lines that 32 gives. Going back to
   42 doesn't restore a dropped one. There's no warning first, and the draft keeps only its start.
2. **Should a one-character edit drop a whole run of corrections?** I retimed all four captions of that
   lesson. An assistant then changed the last "." to "!", and all four were dropped, as one.
3. **Should a caption be flagged when its words were heard twice and the choice is a guess?** These
   are all over 12 seconds off, with no flag:
   - An aside passes for a retake. "Vamos salvar o arquivo. Esse é o React. Depois abra o terminal.",
     heard as "vamos salvar o arquivo esse é o riéqui … desculpa esse é o gato depois abra o terminal",
     shows "Esse é o React." at 15600, though it was said at 1600.
   - A retake is heard worse. "Agora o React monta a tela.", heard as "agora o react monta … agora o
     riéqui monta a tela", shows "Agora o React monta" at 0. When ten sentences were said again with
     10% of the words misheard, 12 unflagged captions were off, the first by a minute.
   - A restart follows a comma, or a line break with no period. "Abra o arquivo, vamos rodar o teste
     agora.", heard as "abra o arquivo vamos rodar … vamos rodar o teste agora", shows "vamos rodar"
     before the pause.
4. **Should a doubled mark that isn't closed be refused?** A single one is. ``` Rode ``npm run dev ```,
   heard as "rode npm run … dev", is accepted, and gives "Rode npm run" and "dev", with no flag.
5. **Is it all right that a course may be too large for its limits to change?** With
   `STET_MEMORY=384M`, a million-word course uploaded lesson by lesson, and then every `PATCH C` got
   503. With 768M it worked. Nothing was changed or lost.

## 2027-01-07, second review, of commit 8dd11e6

Three more bugs, all in timing. None loses data. The code is the same as in the review above.

**Tried on the built server, with nothing else found:**
- data from two earlier releases (7be63cb and f5c8e52), then corrected, given new limits and accepted.
  Going back to those releases is refused
- a log that's cut short or has a flipped bit, a file that can't grow, and a data folder that's linked,
  replaced while in use or opened twice. A log that's cut after a kill starts from an earlier whole
  change, and the server logs that it removed a torn end
- million-word uploads and a change of limits beside 14 busy readers, a course of 1,000 lessons, a
  SIGTERM during its change of limits, and deleting an account that has 30 million words
- corrections with extreme times and odd whitespace, a deleted assistant's name taken by someone else,
  odd JSON, nested marks, and other kinds of line ending
- 30,000 small lessons with a sentence never spoken, an aside or misheard words, compared with when
  each word was really said. Besides bug 1, an unflagged caption was off in 153 of the 12,000 that
  had speech to leave out. The six that I read were asides that pass for a retake, as in question 3
  above. One of the 9,000 with misheard words had such a caption too, beside flagged ones

The limits, the times and "…" are as in the review above.

### Bugs

**1. A sentence that was never spoken takes the time of a similar one that was, with no flag.**
- Script: "Esse aqui é o `Header` de novo. Esse aqui é o `useState` de novo. Esse aqui é o teste de
  novo."
- Heard: "esse aqui é o use state de novo … esse aqui é o teste de novo"
- Right: the `useState` sentence is on screen from 0, where every word of it was heard. NOTES.md says
  that the captions around words that were never spoken stay in time with the speech. It comes out
  right if the first sentence is "Vamos abrir o `Header` com calma."
- Got: "Esse aqui é o Header de novo." alone from 0 to 4150, so the viewer reads the wrong code name.
  The `useState` sentence is shown from 15200, 15 seconds late. There's no passage, and the lesson is
  `ready`. Of 6,000 lessons of sentences that open alike, with one never spoken, 715 had an unflagged
  caption over 1.5 seconds off, and 236 of those had no passage at all.

**2. In a passage that's said again, a one-word sentence keeps all those before it in the first take.**
- Script: "Abra o terminal e entre na pasta do projeto. Depois instale todas as dependências com calma.
  Pronto. Agora vamos rodar o servidor."
- Heard: just those words, then "…", then all of them again
- Right: the first two sentences start at 20800 and 24400, as they do with "Pronto, agora". NOTES.md
  says that a sentence that's said again in full is timed by its last take. Its exception is for the
  one-word sentence itself, and neither of these is one.
- Got: they start at 0 and 3600, and the last sentence at 27600. Nothing is on screen while they're
  said again. Only the caption that has "Pronto." is flagged. With ten sentences before it, six
  unflagged captions were 45 seconds early.

**3. A restart isn't followed if the sentence opens with a code name that ends in ! or ?.**
- Script: "Abra o modelo. `save!` grava o registro no banco."
- Heard: "abra o modelo save grava o … save grava o registro no banco"
- Right: the second sentence starts at 14400, as it does with `save`. README.md says that an opening
  that's repeated word for word takes its time from the repeat, and the ! is part of the name.
- Got: "Abra o modelo. save!" from 0 to 2550, and "grava o registro no banco." from 14800. There's no
  passage, and the lesson is `ready`. It's the same with `empty?`.

Bug 2 of the review above also happens after a sentence in Markdown's bold, as in `**Abra o terminal.**`.

### For the owner to decide

1. **Should a transcribed word that's blank count as silence?** One is accepted, and if it spans a
   pause, that's no longer a long pause, so rule 8 and `unsure_timing` don't apply. Take "Abra o
   terminal do projeto. `useState` guarda o valor na tela.", heard as "abra o terminal do projeto é …
   iuse esteite guarda o valor na tela". It shows `useState` from 14800, flagged. With a word whose
   `text` is "" in the pause, it's shown from 2000 to 15200, and the lesson is `ready`.
2. **Should a whole sentence that was never spoken always be flagged?** It isn't if it shares a caption
   with enough words that agree. With "Vamos abrir o `Header` com calma." as the first sentence in
   bug 1, that's shown, and the lesson is `ready`.
