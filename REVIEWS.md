# Reviews

## 2027-01-08, at 1e917b4

I drove the built page in Chromium, and compared it with a separate model that uses exact fractions:
150 benches with clicked glitches, all 15 guesses in every case with the flags shown and hidden (and
15 messages for "Yours"), and 129 diagnoses. Every byte, flag, ✓, score, suspect and advice on parity
agreed. I also tried odd text, pasting, undo, an input method, the largest inputs (no step took a
second), touch, narrow windows, reloading and going back. That found three small bugs. None of them
gives a wrong byte or verdict.

### Bugs

1. **Editing a full message that has an emoji can panic.**
   - Input: set a message field to `I😀 serial consoles and UART`, which is 28 of 28, and press Home.
     Enter 🙂 as an emoji picker does, or 你好 by an input method. Then press Backspace or a letter.
     I sent the entry by DevTools' `Input.insertText`. Pasting it, or a plain key, doesn't set this off.
   - Right: what doesn't fit is cut off, as README.md says, and the next key works with no error.
   - Seen: the page says "Something went wrong.", with the panic "range ends inside a character".
     All three message fields do it. The page goes on working.
2. **In a narrow desktop window, the drawing in "Your own garbage" starts past the first edge.**
   - Input: in a window 500 pixels wide, with an ordinary scroll bar, set the console to 115200 and
     pick 1200 8N1.
   - Right: the first edge is in view. README.md says that the drawing "starts at the first edge".
   - Seen: the edge is 32 pixels off the left, and so are the first three dots, with the start bit's
     among them. It's 20 pixels off at a width of 700, and 3 at 960. It's right at 1200, and on a phone.
3. **Some invisible characters in a refused item aren't named.**
   - Input: `1C FC` as her bytes, with U+200C, U+200D or U+FE0F straight after the C of 1C.
   - Right: it quotes “1CU+200C”. README.md says that one that can't be seen "goes by its number".
   - Seen: "“1C” isn’t hex bytes. Each item needs whole pairs of hex digits, such as 1C, …", so she
     can't tell what's wrong. U+200B is named as it should be.

### For the owner to decide

These follow the ticket and README.md's "limits of this diagnosis". But the page itself gives the
advice with no warning, and in the first three her console still prints garbage once she has followed it.

- **A board at a speed that isn't tried can get the wrong speed.** A board at 921600 8N1 sends
  "booting", with no ending, and a console at 9600 8N1 gets `FF`. The verdict is "57600 8N1 fits
  exactly. Set your console to 57600." Should a fit on a byte or two say that it's weak?
- **A wrong parity is left alone if any suspect has it.** A board at 38400 8N1 sends "OK" and CR LF, and
  a console at 115200 8E1 gets `FC E0 FC E0 1C 00 E0 00`. All three parities fit, so she's told only to
  set 38400, and then gets `4F A9 48`. Entering those does tell her to set None, but nothing asks her to.
- **A console with the right parity can be told to change it.** A board at 115200 8N1, 2.1% slow, sends
  "login:", with no ending, and a console at 9600 8N1 gets `FB`. She's told to set 115200 and Even,
  and then gets `6C EB A5 6E E7`. With None she'd have read it.
- **A pause between bytes passes for parity.** A board at 115200 8N1 that idles for one bit after each
  byte turns the opening text into `6D F9`. The verdict is that 115200 8O1 fits exactly, and to set Odd.
  Should the verdict say that its parity may be a guess, as README.md does?

## 2027-01-08, at 50cba27

I drove the released site in Chromium, where the review above didn't go, and found no new bug. The code
hasn't changed, so its three bugs stand.

- A separate model with exact fractions agreed with all 256 bytes in the framing figure, 12 bytes at every
  stop of the stretched clock, 357 sets of clicked glitches in the noise figure, and the table of
  receivers for 40 messages. That covers the commentary, the stretched clock's red dots and the intact counts.
- I followed the diagnosis's advice, capturing again each time, for all 24 boards sending the opening text
  to consoles at 1200, 9600 and 115200. Two rounds always cured it, but for one console that got no bytes.
- These were fine too: editing and changing speed during slow motion, letting go of the handle outside
  its figure, 1,600 random edits across two message fields (with cut, paste, drop, undo and redo), leaving
  a field in the middle of composing, getting a puzzle's guesses back, the tab order, Hebrew, 300,000
  bytes of hex, dark mode, and the link to "Your own garbage" when the site is in a subfolder.

### For the owner to decide

The first three are gaps in what the diagnosis tries, and each has the console at 9600 8N1 and the
ending CR LF. An inverted signal, the wrong line ending and a console that drops flagged bytes gave no
wrong advice, for two texts at eight pairs of speeds.

- **A capture that starts late, or has the message twice, can get the wrong speed.** A board at 38400 8N1
  sends "login:", and she misses the first two letters, so she gets `2D FF`. The verdict is "57600 8N1 is
  the nearest, by 1 byte. Set your console to 57600." A board at 115200 8N1 that sends it twice gives
  `E3 FE`, and she's told 57600 again. Only one byte matches. README.md calls "nearest" only a hint.
  Should the page say so too?
- **A board with 7 data bits gets no advice.** At 9600 7E1, "login:" arrives as `6C 6F E7 69 EE 3A 8D 0A`.
  The verdict names the three 9600 settings as nearest, and ends at "Your console’s speed is right."
  That's true, but nothing on the page suggests that the number of data bits can differ.
- **A dump's offsets are read as her bytes.** `00000000  1c fc` is the opening capture with its offset. The
  verdict is "No setting explains it", and blames noise, a different text or a partial capture. Should
  the page tell her to leave offsets out?
- **With forced colors, as in Windows' contrast themes, there's no green band.** The slider's track goes
  too, though the caption says "Drag the slider into the green". The console's red and green letters are
  all one color, and so are the legend's three dots. I emulated this through DevTools.
- **With the browser's font size at 24, a phone's page is too wide.** At 390 pixels, the slider's readout
  runs 37 pixels past the right edge. At the usual size of 16 it fits, down to a width of 320.
