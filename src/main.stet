// Offshore Menu Clearance traces allergens through a galley's recipes, and takes its menus through
// approval. galley/ has the rules on plain values, routes/ has the HTTP API, state.stet has the
// stored data, and access.stet says who may do what.

import cores
import settings
import system
import server/auth
import server/config
import server/http
import server/members
import server/rules
import server/saved_state
import ./access
import ./routes/accounts
import ./routes/staff
import ./routes/ingredients
import ./routes/recipes
import ./routes/menus
import ./routes/profiles
import ./routes/clearance
import ./routes/serving_line
import ./routes/fryers
import ./routes/substitutions
import ./state { database, StaffMember }

fn add_routes(edit router: http.Router<Text>) {
  accounts.add_routes(edit router)
  staff.add_routes(edit router)
  ingredients.add_routes(edit router)
  recipes.add_routes(edit router)
  menus.add_routes(edit router)
  profiles.add_routes(edit router)
  clearance.add_routes(edit router)
  serving_line.add_routes(edit router)
  fryers.add_routes(edit router)
  substitutions.add_routes(edit router)
  router.health("/healthz", () => true)
}

fn sign_in(request: http.SignInRequest) -> auth.SignIn<Text> {
  members.identify_caller(request, database.members())
}

fn main() {
  system.private_file_modes()  // so that this machine's other users can't read what it saves
  host = settings.host("HOST") else "127.0.0.1"
  port = settings.port("PORT") else 8080

  // Each change traces every open menu, and mustn't be refused when the galley is at its limits,
  // even on a slow machine.
  http_config = http.Config { max_body: 65_536, cpu: 10s, staff_role: access.admin_rank }

  // Check the settings first, since opening the data may upgrade it, and that can't be undone.
  http_config.validate(host)
  with saved_state.Store = database.open() {
    members.add_admin_from_env_with(
      "ADMIN_NAME",
      "ADMIN_PASSWORD",
      database,
      access.admin_rank,
      (draft, admin) => draft.state.staff.insert(admin.id, StaffMember {
        name: admin.name,
        role: :admin,
      }),
    )

    if not database.state().is_upgraded {
      database.change(rules.no_caller(), (state, _) => state.upgrade_old_data())
    }

    cores.each(config.core_count(port), _ => {
      http.serve(
        host,
        port,
        http_config,
        sign_in,
        http.coded_errors,
        add_routes,
        store: database.upkeep(),
      )
    })
  }
}
