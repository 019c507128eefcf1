// How the server writes its errors.
import error
import json { Json }
import server/http

// A 409 whose sentence names a drum, in place of `{tag}`. An error's own message is logged, so it
// can't have a tag in it, and `reply` puts that in.
pub fn conflict_over_drum(tag: Str, code: Literal, sentence: Literal) -> error.Error {
  error.with_sentence(error.conflict(code: "{code}"), sentence, [("tag", tag)])
}

data Refusal is Json { error: Text, code: Text? }

pub fn reply(request: http.Request, failure: error.Error) -> http.Response {
  if failure.sentence() is some((sentence, [("tag", tag)])) {
    refused = Refusal { error: sentence.replace(`{tag}`, tag), code: failure.client_code() }
    return http.json(failure.status, json.encode(refused))
  }

  http.json_errors(request, failure)
}
