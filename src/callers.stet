// The people who ring. Each has somewhere else to be, and says so as his patience runs down.

pub table Caller | first_name: Str {
  derek          | "Derek"
  clive          | "Clive"
  neville        | "Neville"
  barry          | "Barry"
  graham         | "Graham"
}

pub type Mood = calm | restless | cross | leaving | gone

pub table mood(patience: Int) -> Mood {
  0       => :gone
  1..=4   => :leaving
  5..=11  => :cross
  12..=20 => :restless
  else    => :calm
}

// What he says as a mood comes over him.
pub table remark(caller: Caller, mood: Mood) -> Str {
  :derek   | :calm     => "Make it quick, I'm running a bath."
  :derek   | :restless => "That bath must be about full."
  :derek   | :cross    => "Is it normal for a ceiling to drip?"
  :derek   | :leaving  => "There's water coming down the stairs. Last chance."
  :derek   | :gone     => "A rubber duck has just gone past. Goodbye."
  :clive   | :calm     => "I should tell you that I was an engineer for thirty years."
  :clive   | :restless => "Well, I worked near some engineers."
  :clive   | :cross    => "I'd like the name of your supervisor, when you have a moment."
  :clive   | :leaving  => "I have taken the cap off my complaining pen."
  :clive   | :gone     => "You will be receiving a letter. Good day."
  :neville | :calm     => "My wife's back at six, and I told her it was finished."
  :neville | :restless => "She's just texted. She got the early train."
  :neville | :cross    => "That's her car. No, next door's. Keep going."
  :neville | :leaving  => "That IS her car."
  :neville | :gone     => "Hello, love! Nobody. Wrong number. No, don't lean on-"
  :barry   | :calm     => "The match starts in a minute, so chop chop."
  :barry   | :restless => "They've kicked off, you know."
  :barry   | :cross    => "Next door are cheering. I've missed a goal for this."
  :barry   | :leaving  => "It's a penalty. I'm looking at the glue."
  :barry   | :gone     => "That's it, I'm gluing it. Cheerio."
  :graham  | :calm     => "I'll have to whisper, I've only just got the baby down."
  :graham  | :restless => "Sh! I think she stirred."
  :graham  | :cross    => "She's awake. She's watching me. She's very calm."
  :graham  | :leaving  => "The lip's going. We have seconds."
  :graham  | :gone     => "WHAT? I CAN'T HEAR YOU. I'LL WEDGE IT WITH A BOOK."
}
