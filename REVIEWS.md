# Reviews

## 2027-01-08, at f44874a

The 221 tests pass. Beyond them, I tried these, with the page in Chromium:
- Runs: stopped by mouse, finger and keyboard, with the help open, from another island's page, beside
  a second window, and among 150 random steps.
- All 28 paths, leaving every two minutes from an hour early to an hour late, knowing the path, the
  path as a constellation, or every bright star. All 5,124 sailings sighted their island's cloud.
- Full storage with one tab and with two, a notebook cut short, a frozen tab and a reload in a landfall.
- Odd names (emoji, markup, accents, invisible marks), a dozen window sizes, and the helm over the sun.

I found no wrong sky, direction or note, and no panic. Stars are given by number.

### Bugs, worst first

**1. After one failed save, a tab can go on losing all that she notes, without a word.**
- Input: open two tabs on a notebook with two constellations. With storage full, rename one in the
  first tab, which says "Your changes couldn't be saved on this device." Free the storage. Rename the
  other in the second tab, and close that tab. In the first, dismiss the message, press "Watch this
  path rise" on the leg to Tessil, let the run end, rename a constellation again, and reload.
- Right: the six new notes and the last rename are saved, since there was room, or else she's told
  that they weren't. README.md says that nothing leaves her notebook unless she removes it, it's
  replaced or she's told. Its limit on full storage gives up only the changes that were unsaved when
  the other tab saved.
- Seen: no message came back, and all six stars were shown as seen. None of it was saved, and after
  the reload all six read "not yet seen". Without the second tab, the notes are saved.

**2. The card's "Stop waiting" misses a press once a run moves on to its next star.**
- Input: on a first visit, begin the run to Kavu. Put the keyboard's focus on the card's "Stop
  waiting", let 4 rise, and press Enter. Or press the mouse on that button before 4 rises, and let go
  just after.
- Right: the run ends, with only 4 noted. The button is still in the same place with the same words,
  and a run that she stops makes no more notes.
- Seen: the press did nothing, either way, and the run noted 18, 25 and 46 and went on to its end. The
  keyboard's focus was on no control once the card had changed. A finger's press does stop it, and so
  does Escape.

**3. In a middling window, the card covers the star that she's watching rise.**
- Input: on a first visit in a window of 900 by 600, with the notebook open, run the path to Kavu.
- Right: she can see 4 come up, as she can at 1280 by 800 and at 360 by 640. Her eyes are meant to be
  on its rising, and learning that place is the point of the watch.
- Seen: the star, its ring and the marks for the path's risings are all behind the card. The place is
  also covered at 1024 by 690, 960 by 700, 800 by 600 and 568 by 320, and just barely at 1024 by 768.

**4. During a landfall, the directions give the wrong last port.**
- Input: with only Oruma found, sail east from 2° north, 24° east, and read Oruma's page while the helm
  says "Rounding the reef".
- Right: no mention of Kavu, which she hasn't yet found or anchored at. The lookout and the directions
  both keep an island's name from her until then.
- Seen: "These directions start from Oruma, but your last port was Kavu.", under "1 of 12 islands".
  It lasts only the few seconds until she anchors.

### For the owner to decide

README.md or the last closing note names each of these gaps. I tried them, and they could hurt a sailor.
- **Changes made while storage was full are lost if another tab saves first.** A run's three new notes
  went that way. She's told that they couldn't be saved, but not that they now never will be.
- **One bad character loses the whole notebook.** She's told, and the old text stays in storage, but
  the page can't bring it back.
- **A frozen tab can put back an old notebook without a word.** It slept while two constellations were
  added and the saved text was then damaged. It woke with no message, and saved its copy without them.
- **An idle second window ends a run that's waiting.** With the help open in the first window for 100
  seconds, the run was over and had noted nothing, though the voyage is said to wait for the help.
- **On a 360 by 640 phone, the coach covers the steering mark.** Two hours out of Oruma for Kavu, with
  the notebook open, the whole diamond is behind the coach's words and shows only dimly.
- **A run on another island's page ends at the wrong island's hour.** At Kavu, the button on Oruma's
  page notes its stars "at Kavu" and shows the path as seen. This is README.md's open question.

The limits that an earlier ticket settled are as README.md gives them: a sketch goes with its tab, and
a boat that turns around just outside the reef sails on. So is that a Greek Η and a Latin H differ.

## 2027-01-08, a second look, at 577c7ee

The code is as it was for the review above, so its bugs and gaps still stand. The 221 tests pass. I
looked where it didn't, with the built page in Chromium:
- A whole voyage of 20 legs, steered only by what the page shows, through all twelve islands to the
  ending. Every leg made its island, and each island's own star passed straight overhead there.
- Landfalls that come while she's typing, has a card open, has scrolled the notebook or starts over.
- Phones and tablets as touch screens, in Chromium's emulation. I had no real device.
- Double clicks on what erases things, held keys, Ctrl and Alt, a sketch by keyboard, a pinch, and a
  drag that ends off the sky.
- The Back button after another tab has sailed on, storage that's blocked, both edges of the ice, and
  names such as `__proto__`, half an emoji and Arabic.
- A notebook of 200 constellations and 2,400 notes. It halves the frame rate, and still works.

I found no wrong sky, direction or note, no panic, and no loss of anything that had been saved.

### Bugs, worst first

**1. A landfall throws away the name that she's typing, and her next letters sail the boat.**
- Input: have Oruma and Kavu found, and a constellation, "the Heron". Hoist the sail at 2° north, 24°
  east, heading east. Under Constellations, press Rename and type "the Great". Once the boat has
  anchored, go on with " Swan" and Enter.
- Right: the constellation is "the Great Swan", and the boat lies at anchor off Kavu. She canceled
  nothing and gave no order. README.md has a run wait for a star's name, to prevent this same harm.
- Seen: the form vanished as the boat anchored, and the name stayed "the Heron". S hoisted the sail,
  W and A changed her course, and N closed the notebook. Three seconds later the helm said "Under
  sail", "1 hour sailed" and "Nothing to steer by", and a reload found her at sea.
- It's the same at an island that's new, where the space also dismisses "You have found Kavu" unread.
  A star's name survives that dialog but loses letters to it: "Older Swan" came out as "OldSwan".

**2. On a phone's touch screen, "Hoist sail" runs off the edge.**
- Input: a first visit at 360 by 640, as a touch screen, where the buttons are larger than with a mouse.
- Right: the whole button is on the screen, as it is with a mouse at that size. The test "the helm fits
  a phone" asks for that, and a phone has no S key to use in its place.
- Seen: the button spans 310 to 398 pixels, so it reads "Hoist", and then "Lowe". It's also cut at
  widths of 375 and 390, and fits at 412. At 320, only a blank strip of 10 pixels shows, and a swipe
  doesn't bring in the rest. At 768 by 1024 and 568 by 320, it lies over the notebook's words.

**3. On a phone, "Read its directions" doesn't show the new island's directions, or not from the top.**
- Input: at 360 by 640, with only Oruma found, tap a star's name so that its card is open. Sail east
  from 2° north, 24° east, and press "Read its directions" when Kavu is found.
- Right: Kavu's page, from its top. That's what the button says, and the page is the landfall's reward.
- Seen: no directions at all, only the sky and the old card. "Show the notebook" shows nothing either,
  and one press of it leaves the notebook shut even after she closes the card.
- With no card open, but Oruma's page scrolled down to the button for the leg to Kavu, Kavu's page opens
  partway down. All that's in view is "To Oruma", the way back, with its "Watch this path rise". The
  island's name and the way onward are out of sight above.

I have no gap to add to the owner's list above.
