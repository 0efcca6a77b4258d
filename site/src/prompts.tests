// A glance the other way is a different move, so a hint has to name the two in the right order.
test suggestion {
  :whisper(:june, :pip) => "Have June whisper to Pip."
  :glance(:june, :pip)  => "Have June glance at Pip."
  :remark(:gran)        => "Have Gran make a remark."
  :toast(:felix)        => "Have Felix give the toast."
  :wait                 => "Wait for the next course."
}
