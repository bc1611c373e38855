// How a visit's microphone test went. With `replaced` it failed, and a new microphone was fitted.

pub table MicTest | answer: Str                     | summary: Str {
  passed          | "Passed"                        | "Passed"
  replaced        | "Failed, so I fitted a new one" | "Failed, replaced"
  failed          | "Failed, and it's still on"     | "Failed, left on"
  not_tested      | "Not tested"                    | "Not tested"
}
