# Reviews

## 2027-01-08, at 1e917b4

I drove the built page in Chromium, and compared it with a separate model that uses exact fractions:
150 benches with clicked glitches, all 15 guesses in every case with the flags shown and hidden (and
15 messages for "Yours"), and 129 diagnoses. Every byte, flag, ✓, score, suspect and advice on parity
agreed. I also tried odd text, pasting, undo, an input method, the largest inputs (no step took a
second), touch, narrow windows, reloading and going back. That found three small bugs. None of them
gives a wrong byte or verdict.

### Bugs

1. **Editing a full message that has an emoji can panic.**
   - Input: set a message field to `I😀 serial consoles and UART`, which is 28 of 28, and press Home.
     Enter 🙂 as an emoji picker does, or 你好 by an input method. Then press Backspace or a letter.
     I sent the entry by DevTools' `Input.insertText`. Pasting it, or a plain key, doesn't set this off.
   - Right: what doesn't fit is cut off, as README.md says, and the next key works with no error.
   - Seen: the page says "Something went wrong.", with the panic "range ends inside a character".
     All three message fields do it. The page goes on working.
2. **In a narrow desktop window, the drawing in "Your own garbage" starts past the first edge.**
   - Input: in a window 500 pixels wide, with an ordinary scroll bar, set the console to 115200 and
     pick 1200 8N1.
   - Right: the first edge is in view. README.md says that the drawing "starts at the first edge".
   - Seen: the edge is 32 pixels off the left, and so are the first three dots, with the start bit's
     among them. It's 20 pixels off at a width of 700, and 3 at 960. It's right at 1200, and on a phone.
3. **Some invisible characters in a refused item aren't named.**
   - Input: `1C FC` as her bytes, with U+200C, U+200D or U+FE0F straight after the C of 1C.
   - Right: it quotes “1CU+200C”. README.md says that one that can't be seen "goes by its number".
   - Seen: "“1C” isn’t hex bytes. Each item needs whole pairs of hex digits, such as 1C, …", so she
     can't tell what's wrong. U+200B is named as it should be.

### For the owner to decide

These follow the ticket and README.md's "limits of this diagnosis". But the page itself gives the
advice with no warning, and in the first three her console still prints garbage once she has followed it.

- **A board at a speed that isn't tried can get the wrong speed.** A board at 921600 8N1 sends
  "booting", with no ending, and a console at 9600 8N1 gets `FF`. The verdict is "57600 8N1 fits
  exactly. Set your console to 57600." Should a fit on a byte or two say that it's weak?
- **A wrong parity is left alone if any suspect has it.** A board at 38400 8N1 sends "OK" and CR LF, and
  a console at 115200 8E1 gets `FC E0 FC E0 1C 00 E0 00`. All three parities fit, so she's told only to
  set 38400, and then gets `4F A9 48`. Entering those does tell her to set None, but nothing asks her to.
- **A console with the right parity can be told to change it.** A board at 115200 8N1, 2.1% slow, sends
  "login:", with no ending, and a console at 9600 8N1 gets `FB`. She's told to set 115200 and Even,
  and then gets `6C EB A5 6E E7`. With None she'd have read it.
- **A pause between bytes passes for parity.** A board at 115200 8N1 that idles for one bit after each
  byte turns the opening text into `6D F9`. The verdict is that 115200 8O1 fits exactly, and to set Odd.
  Should the verdict say that its parity may be a guess, as README.md does?
