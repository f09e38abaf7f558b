// The database refuses some writes by itself. This gives each such refusal its words and its code.
import error
import server/http
import ./database

// Makes the response for every failure.
pub fn respond(request: http.Request, failure: error.Error) -> http.Response {
  http.json_errors(request, explained(failure) else failure)
}

// A constraint is known by the name that Postgres gave it, and a rule only by its message.
fn explained(failure: error.Error) -> error.Error? {
  match failure.cause {
    :duplicate("area_site_id_name_key") => name_taken("area")
    :duplicate("material_site_id_name_key") => name_taken("material")
    :rejected if failure.public_message() == "{database.forbidden_soil_message}" => error.conflict(
      "A fill or a tip would then hold a type of soil that it forbids.",
      code: "forbidden_soil",
    )
    :foreign_key("member_account_id_fkey") =>
      error.conflict("There's no such account.", code: "unknown_account")

    // A new load or survey has its areas looked up first, so only a deletion can break these.
    :foreign_key("load_site_id_from_area_id_fkey")
      | :foreign_key("load_site_id_to_area_id_fkey")
      | :foreign_key("survey_site_id_area_id_fkey") => error.conflict(
        "An area can't be deleted once it has a load or a survey, even a voided one.",
        code: "area_in_use",
      )
    else => none
  }
}

pub fn name_taken(noun: Literal) -> error.Error {
  error.conflict("Another {noun} has that name.", code: "name_taken")
}
