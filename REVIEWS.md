# Reviews

The four bugs below have been fixed, and the owner has answered the questions. README.md says what holds today.

## 2027-01-08, at d7599e2: two bugs

I drove the built page in a real Chromium, in desktop and phone sizes. A real phone and other browsers weren't tried.

These gave the right answers:

- Files with a byte-order mark, CRLF, repeated or out-of-range postcards, deep nesting or a missing last byte.
  Two albums in one file, 1.5 GB of zeros, the same file twice, and three files chosen while one was at work.
- Saving 717 postcards and adding them to an empty album, and killing the browser just after adding them.
- Twenty merges of crowded albums, with Replace and with Keep mine. The album, the count and the postcards that
  the question named all agreed with a separate model of README.md's rules.
- Full storage in one tab, with a whole album and a damaged one. Nudging the camera, Follow and Show me, and one
  score through a reload in another size of window. The fates of 23,100 framings, for a panic or for pines that
  were wrongly blamed.

### 1. A tab stops saving for good, even when there's room again, and "Save album" leaves out saved postcards

**Input.** The album has the 93 and the 86 of TICKET.md's table, and is open in tabs A and B. Fill the site's
localStorage with other keys.

1. In A, take the Sleeping Viking of Fox Scar from "Show me". The page rightly says that it isn't saved yet.
2. In B, throw away the 93, as she might to make room. Then remove the other keys, so that there's plenty.
3. In B, take the Bishop of Jackdaw Crag from "Show me". It's saved.
4. In A, wait ten seconds and press "Save album".
5. In A, add a file with the table's 83, and take Ling Edge from "Show me". Wait a minute, and reload.

**Right answer.** The file has the Bishop, since TICKET.md says that it has "every postcard of every district".
Step 5's two postcards show in B and last through the reload, since there's room. README.md lets the Fox Scar
postcard be lost when B saves first, but not those that come afterward, and it says that the page keeps trying.

**What it did.** The file had the 93, the 86 and Fox Scar. It lacked the Bishop, and nothing said so, so she'd
lose him by trusting that file and clearing the browser. In step 5, A said "1 postcard added" and showed five
postcards, but said that they weren't saved yet. It never saved them, and after the reload she had only the 86
and the Bishop. If B saves nothing while the storage is full, A recovers as it should.

### 2. With older postcards, the page freezes after Replace or Keep mine, and doesn't say that it's working

**Input.** Her album is from before a postcard recorded which way its face looks. To make one, add the views of
test/authors_views.txt with each field half as wide again (at most 60,000), remove `gaze` from the 683 postcards
in storage, and reload. Add a file of the 717 views as they are, and answer the question.

**Right answer.** TICKET.md: "A file of 717 postcards goes in within ten seconds, and the page says that it's
working if that takes over a second."

**What it did.** After her answer it drew no frame until the count, so the question stayed up as if the press had
been missed, and "Working on that file…" didn't come back. That lasted 5 to 9 s after Replace, and 3 s after
Keep mine. With the wait for the question, Replace took 13 to 17 s in all, in three runs. A small album shows the
freeze too: 1.4 s with one older postcard in each of 30 districts, and 3.5 s with one in each of the 77. With the
gazes left in, it took 0.3 s after Replace, and 5 s in all.

### For the owner to decide

README.md allows each of these, and I saw each happen.

- **A saved album that's cut short shows no postcards at all.** With only the last byte missing, 30 postcards
  became none. The page says that the album is set aside, but "Save album" is disabled, and the page gives her no
  way to get at the text. Should the whole postcards in it be salvaged?
- **A file's Replace can't be taken back, even from her own backup.** The question names only what would go, and
  not what comes in its place. Her Old Man of today (45) was replaced by one of the far future (53), and a file of
  her 45 then gave "0 postcards added, 1 not added". She'd have to throw the new one away first. Should the
  question show both, or should there be an Undo?
- **Unsaved postcards are lost once another tab saves,** as Fox Scar is in bug 1. "Save album" can rescue them,
  but the warning doesn't suggest it.

One small thing: with many districts in the album, the chosen district's tab may be out of sight. In Swindale, the
album opens on Swindale's postcards under a row of tabs that starts at Winder Fells, and no name for the page.

## 2027-01-08, at f79f405: two more bugs

The code is as it was for the review above, so its bugs are still open. I looked where it didn't, again in a real
Chromium, with real key, mouse and touch events. A real phone and other browsers weren't tried.

These gave the right answers:

- Storage that's blocked, or cleared while the page is open. A frozen tab, and one that she comes back to by Back.
  Killing the browser just after Throw away and Return in 10,000 years.
- An album of 3,445 postcards, which took 20 s to add and under a second to reload or open.
- Pinches with the fingers on one spot or with three, huge turns of the wheel, a tap on a scrolled page, and Throw
  away pressed twice. Keys after the focused button goes, and behind a file's question.
- Every crag's button on all 77 maps, in three widths. Five more sizes of window, and dark mode. Walking by the
  directions in three districts, and a saved picture of the far future.
- About 2,200 random presses across two tabs, with no panic, after which both had the same count.

### 1. A postcard that's "in your album" is silently lost if another tab is just finishing a file

**Input.** Open tabs A and B separately, with plenty of room in storage. In B, frame the Viking of Kestrel Pike (59:
district 1, pace 2380, pan 200,817, tilt 20,861, field 30,134). In A, add a file of the 717 views in
test/authors_views.txt. Turn to B while A works, and press the shutter just before A gives its count.

The moment is easiest to hit if she has older postcards. First add the first view of each of districts 1 to 30,
remove `gaze` from those postcards in storage, and reload. Then press 0.5 s after A's worker answers.

**Right answer.** 718 postcards, since no view in the file shares the Viking's place. README.md says that "no file
costs her a postcard unasked", and lets another tab's save cost her one only when the browser has no room.

**What it did.** B said "The Viking of Kestrel Pike is in your album.", and its count went from 30 to 31. A said
"687 postcards added, 30 not added". Both then had 717, without the Viking, also after a reload. Neither tab asked
or warned.

How long the moment lasts depends on the album and the file. These delays are from the worker's answer:

| Her album | The file | Lost | Kept |
|-|-|-|-|
| Empty | 717 postcards | At once, in 5 runs of 5 | From 0.03 s on |
| Empty | 3,445 postcards | At 0.4 s, in 1 run of 1 | From 0.8 s on |
| 30 older postcards | 717 postcards | At 0.5 s and 1 s, in 5 runs of 5 | From 1.3 s on |

It also happened untimed, in one run of six, when B took a dozen postcards while A added 640 to an empty album.

### 2. It says "Pines now stand in the way." of a face that the pines have just uncovered

**Input.** In Winder Moor, frame Thunder Rigg's close-up from pace 1360 (district 23, pan 353,855, tilt 2,138,
field 8,138). Today, tall pines hide the ridge, and there's no face. Press the hourglass, take the postcard, and
open it in the album.

**Right answer.** "Pines no longer stand in the way.", or other words that agree with the pictures. README.md has
the page say "what became of the face". The pines have shrunk, and the Sleeping Skipper is in view from brow to
chin, with one treetop at his throat. With no pines he'd score 95 today and 93 later.

**What it did.** The reading and the album both said "Pines now stand in the way." In the album, that's under
"Today: no face", a picture of pines, and "In 10,000 years: 86 of 100", a picture of the face.

I read every crag's close-up from every 20th pace, 110,880 in all. In 114 of them, pines hide a face today, a face
shows later, and the news is this. Another is district 5, pace 1900, pan 104,197, tilt 2,342, field 8,068.

### For the owner to decide

- **A face can vanish with only "Pines no longer stand in the way." to explain it.** In Grisemere, press "Show me"
  for the King of Hart Tor (65), and then the hourglass. There's no face, and that's the news, which sounds as if
  he should be easier to see. He passes today only because of the pines, so README.md's rule allows it. It
  happens in 75 of those close-ups. Should the news say that the face is gone?
- **A file is slower in a tab that's out of sight.** The 717 took 11 to 14 s when she turned to another tab,
  against 4 to 6 s in front. Do the ticket's ten seconds apply there?
