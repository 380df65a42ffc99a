// A manuscript store that gives each prize judge a traceable copy. state.stet has the data, and
// NOTES.md has the rules.

import cores
import settings
import system
import server/auth
import server/config
import server/http
import server/members
import server/private_rows
import server/saved_state
import server/store
import ./access
import ./accounts
import ./capacity
import ./copies
import ./correcting
import ./leaks
import ./manuscripts
import ./prize_key
import ./prizes
import ./secrets
import ./state { database }

// A prize's private rows are only opened for someone who has a seat in it, for a book's uploader
// to withdraw it, or to check a change.
claim never uses private_rows.read_as except [
  access.viewer_for,
  access.manuscript_to_withdraw,
  state.State.rules,
]

// A text or a loan is only opened for the five replies that secrets.stet covers, or to check a
// change. The other two functions only open a manuscript's row, which holds no secret.
claim never uses private_rows.Private.read except [
  copies.lend,
  copies.copy_for,
  leaks.report_for,
  leaks.examination_for,
  correcting.draft_for,
  correcting.save_if_current,
  access.Viewer.read_manuscript,
  access.manuscript_to_withdraw,
  state.State.rules,
]

// The index of texts only keeps the total of their shares of memory.
claim never uses private_rows.Private.read_for_index except [
  state.ManuscriptIndexes.add_keys,
  state.TemplateIndexes.add_keys,
]

// That total comes from every prize's texts. It's only read to check for room, and only uploads and
// corrections do that. The store also adds up tables of its own.
claim never uses store.Table.sum_by except [state.State.memory_for_books, saved_state.Store]
claim never uses state.State.memory_for_books except [capacity.write_if_room]

claim never uses capacity.write_if_room except [
  manuscripts.save_upload,
  correcting.retry_until_saved,
]

// No account is renamed or removed, so the name in a loan always means the same person.
claim never uses members.set_name
claim never uses members.change_name
claim never uses members.remove_account
claim never uses members.delete_account

fn add_routes(edit router: http.Router<Text>) {
  accounts.add_routes(edit router)
  prizes.add_routes(edit router)
  manuscripts.add_routes(edit router)
  correcting.add_routes(edit router)
  copies.add_routes(edit router)
  leaks.add_routes(edit router)
  router.health("/healthz", () => true)
}

fn sign_in(request: http.SignInRequest) -> auth.SignIn<Text> {
  members.identify_caller(request, database.members())
}

fn main() {
  system.private_file_modes()  // so that this machine's other users can't read what it saves
  host = settings.host("HOST") else "127.0.0.1"
  port = settings.port("PORT") else 8080
  key = prize_key.from_settings()
  http_config = http.Config { max_body: 65_536, logged_params: ["prize", "id"] }

  // Check the settings first, since opening the data may upgrade it, and that can't be undone.
  http_config.validate(host)
  with saved_state.Store = database.open(), settings.Given = settings.give(key) {
    cores.each(config.core_count(port), _ => {
      http.serve(
        host,
        port,
        http_config,
        sign_in,
        http.coded_errors,
        add_routes,
        store: database.upkeep(),
      )
    })
  }
}
