# Reviews

## 2027-01-07, of commit 56c3ed6

Three bugs, all in how a restarted sentence is timed. None loses data.

**Tried on the built server, with nothing else found:**
- 21 bodies for `PATCH C`, a stranger, an assistant, a removed assistant and a repeated upload
- changes of limits racing with two assistants' uploads and with deletions, with 12 kills. Every draft
  then matched its course's limits
- million-word courses, with 50,000 reviews or a caption for each word, through changes of limits,
  accepting, a restart and deleting, and changes of limits on servers with 256 MB to 1 GB
- 2.9 million small random scripts, with no panic, and odd whitespace, marks and markup
- lessons of real prose with up to 25% of the words misheard, and up to 1,000 sentences left out or
  never spoken, and 16,000 lessons made of sentences restarted at every word

Below, each course has the default limits. Transcribed words start every 400 ms from 0 and last
350 ms, and "…" delays the rest by 12 seconds.

### Bugs

**1. A sentence that was said once moves into the next sentence's abandoned take, with no flag.**
- Script: "Agora salve o arquivo e abra o terminal. Rode o teste. Se falhar, rode o teste de novo."
- Heard: "agora salve o arquivo e abra o terminal rode o teste … se falhar rode o teste se falhar rode
  o teste de novo"
- Right: "Rode o teste." is on screen when it's spoken, from 3200, and "Se falhar," starts at 18400.
  Only the last sentence was restarted, and README.md says that its abandoned take is speech that the
  script leaves out. It comes out right if that take stops a word sooner.
- Got: one caption from 17200 to 22150, "Rode o teste." / "Se falhar, rode o teste de novo." So the
  instruction is 14 seconds late. There's no passage, and the lesson is `ready`.

**2. A restart isn't followed after a sentence that ends in ’ or », and there's no flag.**
- Script: "Aparece ‘Tudo certo.’ Vamos rodar o teste agora.", or the same with «Tudo certo.»
- Heard: "aparece tudo certo vamos rodar … vamos rodar o teste agora"
- Right: "Vamos rodar o teste agora." starts at 14000, since README.md says that an opening that's
  repeated word for word takes its time from the repeat. It does with “Tudo certo.” or 'Tudo certo.'
- Got: "Aparece ‘Tudo certo.’ Vamos rodar" from 0 to 2950, and "o teste agora." from 14800. There's no
  passage, and the lesson is `ready`.

**3. A restart isn't followed if the sentence ends in a misheard name and the next one opens alike.**
- Script: "Agora a gente importa o React. Agora a gente importa o `useState`."
- Heard: "agora a gente importa o … agora a gente importa o riéqui agora a gente importa o iuse
  esteite"
- Right: the first sentence starts at 14000, by the same rule, as it does if the second opens with
  "Depois". The exception in NOTES.md is for a sentence that's said again in full, and this one was
  only finished once.
- Got: it's shown from 0 to 3440, in the abandoned take, and nothing is on screen while it's said. It
  is flagged, for `low_agreement` and `unsure_timing`.

### For the owner to decide

The rules allow each of these, but they could hurt.

1. **Should trying other limits destroy corrections?** In the ticket's lesson, I corrected the third
   caption to start at 29000, with the lines "Depois rode npm run dev" and "no terminal." Setting
   `line_characters` to 32 dropped that, though those are the very lines that 32 gives. Going back to
   42 doesn't restore a dropped one. There's no warning first, and the draft keeps only its start.
2. **Should a one-character edit drop a whole run of corrections?** I retimed all four captions of that
   lesson. An assistant then changed the last "." to "!", and all four were dropped, as one.
3. **Should a caption be flagged when its words were heard twice and the choice is a guess?** These
   are all over 12 seconds off, with no flag:
   - An aside passes for a retake. "Vamos salvar o arquivo. Esse é o React. Depois abra o terminal.",
     heard as "vamos salvar o arquivo esse é o riéqui … desculpa esse é o gato depois abra o terminal",
     shows "Esse é o React." at 15600, though it was said at 1600.
   - A retake is heard worse. "Agora o React monta a tela.", heard as "agora o react monta … agora o
     riéqui monta a tela", shows "Agora o React monta" at 0. When ten sentences were said again with
     10% of the words misheard, 12 unflagged captions were off, the first by a minute.
   - A restart follows a comma, or a line break with no period. "Abra o arquivo, vamos rodar o teste
     agora.", heard as "abra o arquivo vamos rodar … vamos rodar o teste agora", shows "vamos rodar"
     before the pause.
4. **Should a doubled mark that isn't closed be refused?** A single one is. ``` Rode ``npm run dev ```,
   heard as "rode npm run … dev", is accepted, and gives "Rode npm run" and "dev", with no flag.
5. **Is it all right that a course may be too large for its limits to change?** With
   `STET_MEMORY=384M`, a million-word course uploaded lesson by lesson, and then every `PATCH C` got
   503. With 768M it worked. Nothing was changed or lost.
