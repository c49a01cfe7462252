# framecheck

Checks a bicycle's frame number against a hidden registry of stolen ones, allowing for characters
that were misread through grime or paint. A volunteer learns how strong the match is, which case to
call about and what the stolen bicycle looks like, but never the registered number.

Build it with `stet build -o tmp/framecheck`, and put that file on your PATH.

    $ framecheck registry add "WTU 108-552C" --case MET-41
    started a new registry in data/registry.json
    registered
    $ framecheck check wtu1o8552c
    strong
    case: MET-41
    $ framecheck check WTU108553C
    weak
    $ framecheck check "WTU108?52C"
    strong
    case: MET-41
    part of the number was unreadable; tell the police contact
    $ framecheck registry add WTU108552C --case MET-41 --description "red Trek hybrid, bent rack"
    registered
    $ framecheck check wtu1o8552c
    strong
    case: MET-41
    bicycle: red Trek hybrid, bent rack
    $ framecheck registry retire WTU108552C --case MET-41
    retired
    $ framecheck check WTU108552C
    none

**Type a number in the plain characters that are stamped on the frame.** A wide `Ｗ`, a Cyrillic `В`
for `B`, or an accent that's typed apart from its letter counts as a wrong character, and a stolen
bicycle may then come out as weak or none.

Quote a number that has spaces. The exit code is 0 for any answer, 1 for a change that's refused,
2 for a mistake in the command line, and 3 if the registry or the output can't be read or written.

The registry is registry.json, in the folder that FRAMECHECK_DATA names, or else in ./data. **It's
plain text, so whoever can read that file has the list.** A new one is private to its owner. Let
volunteers run only `framecheck check` as that owner, and don't hand them a copy.

## Strengths
Case, spaces and dashes are ignored, and an invisible character counts as a space. A likely
misreading costs 1, and so does a `?` in place of a character. Any other wrong character costs 4,
and so does a missing or an extra one, even a `?`. The nearest entry decides.

| Distance | Strength | Case reference |
|-|-|-|
| 0 | exact | given |
| 1 to 3 | strong | given |
| 4 to 8 | weak | not given, so clean the number and read it again |
| 9 or more | none | not given |

The likely misreadings, in either direction, are 0/O, 0/D, 0/Q, 0/8, 1/I, 1/L, 1/7, 2/Z, 3/8, 4/A,
5/S, 5/6, 6/G, 6/8, 7/T, 8/B, C/G, E/F, I/L, M/N, O/D, O/Q, P/R and U/V.

## Characters that can't be read
Type a plain `?` for each character that paint, rust or a weld hides. **Put such a number in
quotes,** because a shell expands `?` to match the names of files.

**A match with a `?` is less certain,** since it can fit an innocent bicycle from the same batch as
a stolen one. So if you typed a `?`, a strong or exact answer ends with the warning shown above.

A number may have two `?` at most, and with any it needs six other characters or more, not counting
spaces and dashes. Otherwise `check` exits with 2. Clean the number and read it again.

`add` refuses a number with a `?`. One that's already in the registry stays there, and its `?` costs
1 against any other character, and nothing against a typed `?`. It doesn't bring on the warning. To
retire it, type it as it was saved, since for `retire` a `?` is an ordinary character.

## Descriptions
A strong match can be an innocent bicycle from the same batch, so tell the police contact if the one
that you're holding doesn't fit its `bicycle:` line. Under each case, `check` describes that case's
nearest entries, oldest first and each text once. A withheld case's aren't described.

`--description` is optional, and takes one line of printable text. To replace a description, add the
entry again with a new one. Without the option it stays, and retiring the entry erases it.

**Keep frame numbers out of a description.** `add` saves one that gives a number away, but `check`
leaves it out, with no notice. The rules are those for a case reference, below, and the same
disguises get through. Its own entry is the bicycle that it describes, so the case's other bicycles
count as other entries. "2019 Trek" is left out for a number that has 2019 in it, so check the
number after you add it, and reword a description that doesn't appear.

## Case references that give a number away
Anyone who runs `check` may see a case reference. It gives a number away if it holds:
- four characters in a row of its own entry's number, or all of a shorter one
- all of its own entry's number, of six characters or more, with each character as it is or as a
  likely misreading, such as `5N55O1` for SN5501. Misreadings don't chain: D stands for 0, not 8.
- eight characters in a row of another entry's number, or all of one that has six or seven

They're compared without case, spaces and dashes, and then by letters and digits alone. Here a `?`
is a mark, and no look-alike of anything. `add` refuses whichever entry comes second. If such a
reference is in the file all the same, `check` gives the strength and says that a reference is
withheld.

**No rule catches every disguise,** so never make a reference out of a frame number. These still get
through:
- up to seven characters in a row of a longer number of another entry, and all of one that has five
  or fewer
- another entry's number in look-alikes
- its own number in look-alikes, if it has five characters or fewer, if a character is left out, or
  if one is swapped for something that isn't a listed misreading
- any number in short pieces with letters or digits between them, or spread over several references
- any number backwards, in words, in a code, in wide forms or in another alphabet

**If a genuine police reference is refused by chance,** changing its punctuation won't help. Agree
on another name for the case with the police contact, such as `KENT-KESTREL`, and register the
bicycle under that. Keep the police's own reference where volunteers can't see it.

If the refusal says "replace it first", the reference to change is the older one that it names. Add
each of that case's bicycles under a new name, retire their old entries, and then repeat your `add`.
Replace a withheld reference in the same way. Where the old reference holds most of the bicycle's
own number, you may have to retire it first. Then add it again at once, since it matches nothing in
between.

## What's proved, and what isn't
Proved, of the distance:
- It's the cost of the cheapest edits, and is the same in both directions. A likely misreading costs
  less than an ordinary substitution, and a `?` costs 1 against any other character.
- Case, spaces and dashes in the typed text never change it. It's zero just when two numbers differ
  in nothing else, so every other character counts. Which characters are spaces, dashes or cases of
  one letter is proved for ASCII, and for the rest of Unicode it's tested on every character.

Proved, of a query:
- The strength depends only on the smallest distance, as in the table above, and a smaller distance
  is never weaker. It's exact just when the number is registered.
- A match is strong or exact just when the numbers differ by nothing but likely misreadings and `?`
  in place of a character, three in all at most. Only then are cases named: those of all the nearest
  entries, each once and oldest first.
- Where no saved number has a `?`, a registered number that's typed correctly but for one or two
  `?`, within the limits, is strong and never exact. Its case is named, or is said to be withheld.
- A query is refused as too unreadable just when the typed number breaks the limits on `?`, and then
  the registry isn't read. The warning comes just when it has a `?` and is strong or exact.
- A case is withheld just when its reference would give a number away by the rules above. So none
  that's named spells out its own number, any other of six characters or more, or eight characters
  in a row of any number. However it's punctuated, none shows four letters or digits in a row of its
  own number, eight of any other, or all of its own in likely misreadings, if that has six or more.
  Which pairs are likely misreadings is only tested.
- Descriptions never change the strength, the cases that are named, or whether one is withheld.
- Under each case that's named are the descriptions of its nearest entries, each once and oldest
  first, but for those that give a number away. No other is shown, so none in a weak or none answer.
  However it's punctuated, none shows four letters or digits in a row of its own number, eight of
  any other, all of another that has six or more, or all of its own in likely misreadings, if that
  has six or more.
- An answer is the strength, those cases and descriptions, whether a case was withheld and the
  warning, and nothing else. Two queries that agree on those print the same bytes, whatever numbers
  are registered or were typed, and so whatever is under a `?`.
- An answer comes only from a file that was read and understood. Once the file has been read, a
  query fails only because it's damaged or the answer can't be printed.

Proved, of the registry:
- `add` refuses a number as not whole just when it has a `?`, before the entry gets to the registry.
- There, a new entry is refused just when its reference gives a number away, or another entry's
  reference gives its number away. Otherwise it goes last. A refusal changes nothing.
- An entry that's added again keeps its place. Only its description changes, and only if one is
  given.
- Retiring is refused just when the entry isn't there. Neither change touches any other entry.
- The bytes that are saved load as the same entries, with the same descriptions and in the same
  order. That takes as given that normalizing a character twice changes nothing, which is tested on
  every character.

Enforced by the compiler: registered numbers are sealed, and only the storage can turn one back into
text, which a query never does. Only src/main.stet can print or log. The query code can't import the
storage, and `check` changes no file.

The proofs don't hide what the answers themselves tell, over many tries, or how long a query takes.

Only tested:
- the list of likely misreadings, and that only the plain `?` stands for an unreadable character
- that `check` and `add` refuse a number with a control code or broken text
- that `add` trims a description, and refuses one that's blank or isn't one printable line
- splitting the command line, the exit codes, and that the error messages repeat no number
- that `add` and `retire` apply their change to the file, including through crashes and simultaneous
  commands, and that a damaged file is recognized and isn't overwritten
- a registry of 100,000 entries, and as many again that tie for nearest. With a million, a command
  took about two seconds and 300 MB, and a query up to five seconds if the numbers were 17 random
  characters. Where half of them or more tied, a query took up to about 7 seconds, and up to 1.1 GB
  if every tied reference held a long number. A description for each entry added about half a second
  and up to 200 MB, and a query took about 8 seconds where all million tied with different ones.
