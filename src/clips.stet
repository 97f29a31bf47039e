// The recordings that a speaker may have. Speakers know a clip by its number, so never change or
// reuse one.
pub table Clip     | number: u8 | words: Str {
  zero             | 0          | "không"
  one              | 1          | "một"
  two              | 2          | "hai"
  three            | 3          | "ba"
  four             | 4          | "bốn"
  five             | 5          | "năm"
  six              | 6          | "sáu"
  seven            | 7          | "bảy"
  eight            | 8          | "tám"
  nine             | 9          | "chín"
  ten              | 10         | "mười"
  tens             | 11         | "mươi"
  hundred          | 12         | "trăm"
  no_tens          | 13         | "linh"
  final_one        | 14         | "mốt"
  final_four       | 15         | "tư"
  final_five       | 16         | "lăm"
  oclock           | 17         | "giờ"
  hours            | 18         | "tiếng"
  minutes          | 19         | "phút"
  half             | 20         | "rưỡi"
  morning          | 21         | "sáng"
  midday           | 22         | "trưa"
  afternoon        | 23         | "chiều"
  evening          | 24         | "tối"
  night            | 25         | "đêm"
  today            | 26         | "nay"
  tomorrow         | 27         | "mai"
  room             | 28         | "phòng"
  at_time          | 29         | "lúc"
  in_place         | 30         | "ở"
  to               | 31         | "đến"
  appointment      | 32         | "hẹn"
  next_appointment | 33         | "lịch hẹn tiếp theo"
  yours_is         | 34         | "của bạn là"
  you              | 35         | "bạn"
  please           | 36         | "mời"
  remaining        | 37         | "còn"
  resting          | 38         | "được nghỉ"
  more             | 39         | "nữa"
  busy             | 40         | "đang có hẹn"
  no_appointment   | 41         | "hôm nay và ngày mai không còn lịch hẹn nào nữa"
}

// Whether the briefest style needs this clip. It can say "ba mươi" in place of "rưỡi".
pub fn Clip.is_essential(self) -> Bool {
  self is not :half | :today | :in_place | :next_appointment | :yours_is | :you | :please | :resting
}

// With `has_half`, there may be "rưỡi" as well.
pub spec fn only_essential(clips: [Clip], has_half: Bool) -> Bool {
  every clip in clips { clip.is_essential() or (has_half and clip is :half) }
}

pub fn transcript(clips: [Clip]) -> Text { clips.map(clip => Text(clip.words)).join(" ") }

expect Clip.all.map(clip => Int(clip.number)) == List.filled_by(Clip.all.size, i => i)

// Two clips never share a number, so a speaker plays the words that were chosen.
claim every one: Clip {
  every other: Clip {
    if one.number == other.number { one == other }
  }
}

// These are already recorded on speakers, in this order. A new clip goes after them.
expect Clip.all[..42].map(clip => Text(clip.words)).join(", ")
  == "không, một, hai, ba, bốn, năm, sáu, bảy, tám, chín, mười, mươi, trăm, linh, mốt, tư, lăm, "
    + "giờ, tiếng, phút, rưỡi, sáng, trưa, chiều, tối, đêm, nay, mai, phòng, lúc, ở, đến, hẹn, "
    + "lịch hẹn tiếp theo, của bạn là, bạn, mời, còn, được nghỉ, nữa, đang có hẹn, "
    + "hôm nay và ngày mai không còn lịch hẹn nào nữa"
