// What can be done to a claim. The server tells the page which of these to offer.
pub type Action =
  | report
  | correct  // An officer corrects their report. An admin's is `correct_announcement`.
  | withdraw
  | accept
  | send_back
  | reject
  | assign
  | record_taken
  | cancel
  | hand_back
  | confirm_taken
  | release
  | reopen
  | take_back
  | correct_announcement
  | reverse
