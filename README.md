# Spell Out Every Ibid

`ibid` rewrites a book's notes so that each citation stands alone. It spells out ibid., idem, short
titles and pointers to earlier notes, and keeps the original wording beside each one.

    stet build -o tmp/ibid
    tmp/ibid notes.txt           # or read standard input
    tmp/ibid --json notes.txt    # a line for each citation, for counting

Given these notes:

    1. Marc Bloch, Feudal Society (London, 1961), 45.
    2. Ibid. Few now agree.
    3. Idem, Strange Defeat (Oxford, 1949), 7.
    4. Bloch, Feudal, 60; see also Bloch, supra note 3, at 9.
    5. Bloch, op. cit., 12.
    6. Duby, op. cit., 3.
    7. Ibid., 4.

it prints:

    1. Marc Bloch, Feudal Society (London, 1961), 45.
    2. Marc Bloch, Feudal Society (London, 1961), 45 [was: Ibid.]. Few now agree.
    3. Marc Bloch, Strange Defeat (Oxford, 1949), 7 [was: Idem, Strange Defeat (Oxford, 1949), 7].
    4. Marc Bloch, Feudal Society (London, 1961), 60 [was: Bloch, Feudal, 60]; see also Marc Bloch, Strange Defeat (Oxford, 1949), 9 [was: Bloch, supra note 3, at 9].
    5. Bloch, op. cit., 12 [candidates: Marc Bloch, Feudal Society (London, 1961), 12 | Marc Bloch, Strange Defeat (Oxford, 1949), 12].
    6. Duby, op. cit., 3 [unresolved: no earlier work fits].
    7. Ibid., 4 [unresolved: it follows an unresolved citation].

If any citations are ambiguous or unresolved, a line on standard error counts them, and the exit
code is still 0. It's 2 for a wrong option or input that can't be read, and 3 if output was lost.

## What it reads
The input is UTF-8 text. A note begins with `3.`, `3)`, `3`, `[3]` or `[^3]:`, and may run over
several lines. If no line has a label, each line is a note. A title can be plain, in quotation marks
or in `*italics*`.

| Form | Examples | Inherits a page |
|-|-|-|
| Full, which needs a date | `Bloch, Feudal Society (London, 1961)`, `Scott, "Gender," AHR 91 (1986): 1053` | no |
| Full, in law style | `Hart, The Concept of Law 79 (1961)`, `Dworkin, Rules, 35 U. Chi. L. Rev. 14, 22 (1967)` | no |
| Same work | `Ibid.`, `Id. at 9`, `Idem, 9`, `Bloch, ibid.` | yes |
| Same author | `Idem, Title`, `Eadem, Title`, `———, Title` | no |
| Shortened | `Bloch, Feudal, 9`, `Bloch, 9`, `*Feudal*, 9`, `Bloch, op. cit.`, a name given by `(hereafter FS)` | no |
| Same place | `Bloch, loc. cit.` | yes |
| Pointer with a name | `Bloch, supra note 3`, `Bloch (n 3) 9`, `Bloch, Feudal (cited in n. 3)` | no |
| Pointer alone | `See note 3 above` | yes |
| Essay in a shorthand | `Hay, "Property," in ibid.`, `Idem, "Poaching," in Burke, op. cit.` | no |

Shelf marks, legal cases, author-date references and pointers into other chapters are marked as
unresolved. Citations are told from commentary by their shape, so one that reads just like prose
can be missed.

### After a note with no citation
Such a note may be commentary, or a source that wasn't recognized, such as an interview. So if the
next note's first citation is an ibid. or a same-author mark, it's unresolved and adds no work. So
is an essay that's by such an idem or in such an ibid. An ibid. with a name, as in `Duby, ibid.`,
still reaches back, and any ibid. reaches over commentary inside its own note.

The rule has a limit each way. An ibid. after a note that really is commentary is marked too. And if
a source is missed in a note that also has a citation, as in `Duby, Orders, 5. Smith told me so.`,
an ibid. after it is counted for that citation, with no mark.

### A shortened citation before other words
A name, a comma and a title, followed by a comma and any word in lower case, are a shortened
citation if an earlier work fits them, as in `Bloch, Feudal Society, discusses this` or `Bloch,
Feudal, conclusion`. Words that aren't a page stay after it, untouched, and it then has no page. A
capitalized word just before the name is taken for part of it, so `Even Bloch, Feudal, agrees` is
missed.

### Essays
An author or idem, a title in quotation marks, "in" and any shorthand make one citation, of that
essay. It's spelled out with the book that the shorthand means, or with the book of the essay that
it means. It's a new work, unless an earlier essay in that book fits its author and title, and it
keeps a volume as the shorthand would. If the shorthand is ambiguous or unresolved, the citation is
marked as the shorthand would be. If it means an article, the citation is unresolved.

### Lettered pages
One capital letter with digits straight after it, such as `A14`, is a page wherever a number would
be one after a comma, a colon, "at" or "p.". Before a full citation's date it stays in the work, as
in `Bell, Roads, A1 (1961)`. In `Dornberger, V2, 45` it's the title if an earlier work fits that,
but in `Idem, V2, 45` it's a page, unless it's in italics.

### Pages before the date
A title can end in a number too, so pages are only looked for before a parenthesis that holds just a
year, or has "ed.", "eds." or "trans." just before the year, and has no page after it.

- A number, range or list between a plain or italic title and the parenthesis is the pages. It stays
  in the title if it's inside the italics, or begins with a number from 1000 to 2100.
- In `35 U. Chi. L. Rev. 14, 22 (1967)`, the first page belongs to the work, whatever its size. Any
  that follow are the pages.

The rule has a limit each way. `Heller, Catch 22 (1961)` is read as page 22 of *Catch*, and likewise
`"Gender," in AHR 91 (1986)` as page 91 of a book. In `Tribe, Constitutional Law 1200 (1988)`, the
page stays in the title, so that another page counts as another work. To avoid both, give a page
after the date.

### Issues of a periodical
An ibid. that names another issue is unresolved. That's one that gives a number and another year in
parentheses after a journal article, as in `Ibid., 92 (1987): 14`, or another day after a work
that's dated to a day, as in `Ibid., May 5, 1920, 7`. The month has to be a word: `5/5/1920` isn't
recognized.

If an ibid. names the same issue again and a page follows, as in `Ibid., 91 (1986): 1060` or `Ibid.,
May 3, 1920, 7`, that page alone is its page. A date after a book, such as a diary's entry, is its
page.

## JSON
Each line has `chapter`, `note`, `original` and `status`. A `resolved` citation adds `work`,
`citation`, and `volume` and `pages` if it has them. An `ambiguous` one adds `candidates`, each with
those four fields, and an `unresolved` one adds `reason`. All citations of a work have the same
`work` number. `chapter` starts at 1, and goes up each time that the notes' numbering starts again.

    {"chapter":1,"note":"2","original":"Ibid.","status":"resolved","work":1,"citation":"Marc Bloch, Feudal Society (London, 1961), 45","pages":"45"}

## What's proved, and what's tested
Once a citation has been read, these are proved for any sequence of citations:

- Ibid., a shortened citation or a pointer by itself never adds a work, and is only credited to one
  that's been cited already.
- A page that was read from a citation is never replaced by an inherited one. If an ibid. was found
  to name an article's own issue, with a page after it, then that's the page.
- A shortened citation or a loc. cit. by itself that gives a name or a title, and no note number,
  gets every earlier work that fits and no others. So it's never resolved to one of two.
- An ibid. that follows an unresolved citation is unresolved, and so is an essay in it. Any other
  ibid. by itself that gets an answer includes each work that the citation before it may mean,
  unless a name rules that work out.
- An ibid. by itself with no name only gets works that are cited in its own note or the one just
  before. If nothing was found in either, it's unresolved and adds no work, and the same goes for an
  idem, and for an essay that's by an idem or in such an ibid.
- An ibid. by itself never gets a work whose issue was found to differ from the one that it names.
- If an essay in a shorthand is resolved, it inherits no page. It's counted for an earlier essay
  that its title and any author that it names fit, or else for a new work, whose book is an earlier
  work or an earlier essay's book. It adds no other work, and none if it isn't resolved.

The rest is only tested: finding the notes, citations, dates and pages in the text, including pages
before the date, lettered pages and shortened citations before other words; telling books, essays
and articles apart; whether a name or a title fits, and whether two issues or two books are the
same; which book an essay is in, and that it isn't added twice; which author an idem means, which
work a pointer picks, which page is inherited, and writing the output with nothing lost. The tests
have examples of each form, compare generated books with a plain model, draw works at different
pages and pairs of issues, compare lettered pages with numbers, and run books of 20,000 notes, which
take from one second to a few. Time grows with the number of citations times the number of works, so
give it a book at a time.
