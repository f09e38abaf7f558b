# Earth Dug, Hauled and Packed

This service tells a site engineer whether an earthworks job will end with too much soil or too little. Haulers record their truckloads, and a mapping firm enters the volumes that it measures from the air. From those, the service learns how each material swells and compacts. It then forecasts the hauls that are left, and the soil to buy or dispose of. If you give it prices, it also chooses tips and suppliers, and says what the plan will cost.

Soil has three volumes, all in cubic metres. It's **bank** in the ground, **loose** in a truck or a stockpile, and **compacted** in a fill. A material's `swell` is loose over bank, and its `compaction` is compacted over bank. A **period** is the time between one survey of an area and the next.

## Getting a forecast
You need Stet, Postgres 14 or later, curl, jq and openssl. Run these in one shell, from the project's top. The first commands build the server, and start it on a new, empty database that runs until the server stops.

```sh
stet build
export ADMIN_TOKEN=$(openssl rand -hex 16)
DATA=$(mktemp -d) kit/bin/with-database tmp/main > tmp/server.log 2>&1 &
server=$!
curl -s --retry 60 --retry-delay 1 --retry-connrefused 127.0.0.1:8080/healthz
```

The admin adds three people and opens a site. Its engineer lays out a hill that should just fill a ramp.

```sh
call() { curl -sS -H "Authorization: Bearer $1" -X "$2" "127.0.0.1:8080$3" ${4:+-d} ${4:+"$4"} -H 'Content-Type: application/json'; echo; }
account() {
  id=$(call $ADMIN_TOKEN POST /accounts '{"name":"'$1'","role":"member"}' | jq .id)
  call $ADMIN_TOKEN POST /accounts/$id/token | jq -r .token
}
engineer=$(account Eve) hauler=$(account Hal) surveyor=$(account Sue)  # accounts 2, 3 and 4

call $ADMIN_TOKEN POST /sites '{"name":"Bypass","engineer_id":2}'
call $engineer PUT /sites/1/members/3 '{"job":"hauler"}'
call $engineer PUT /sites/1/members/4 '{"job":"surveyor"}'
call $engineer POST /sites/1/materials '{"name":"Till","soil_type":"clay"}'
call $engineer POST /sites/1/areas '{"name":"Hill","kind":"excavation","x":0,"y":0,"material_id":1,"design_m3":10000}'
call $engineer POST /sites/1/areas '{"name":"Ramp","kind":"fill","x":300,"y":400,"forbids":["peat"],"design_m3":9000}'
call $engineer GET /sites/1/forecast | jq .outcome  # "balanced"
```

After a day's hauling, the surveys show that the clay packs less than was thought, so some will be left over.

```sh
for n in $(seq 100); do
  call $hauler POST /sites/1/loads '{"ticket":"T'$n'","from_area_id":1,"to_area_id":2,"loose_m3":13,
    "left_at":"2026-05-04T08:00:00Z","arrived_at":"2026-05-04T08:10:00Z"}' > /dev/null
done
call $surveyor POST /sites/1/surveys '{"area_id":1,"flown_at":"2026-05-04T18:00:00Z","volume_m3":1000}'
call $surveyor POST /sites/1/surveys '{"area_id":2,"flown_at":"2026-05-04T18:00:00Z","volume_m3":960}'
call $engineer GET /sites/1/forecast | jq '.outcome, .surplus_loose_m3'  # "surplus", 698
```

The engineer adds a fill that needs sand, a tip, a supplier and a haul rate. From then on the forecast is priced.

```sh
call $engineer POST /sites/1/materials '{"name":"Sand","soil_type":"sand"}'
call $engineer POST /sites/1/areas '{"name":"Drain","kind":"fill","x":0,"y":1000,"forbids":["clay"],"design_m3":600}'
call $engineer POST /sites/1/areas '{"name":"Quarry","kind":"tip","x":0,"y":4000,"fees":{"clay":8}}'
call $engineer POST /sites/1/areas '{"name":"Pit","kind":"supplier","x":0,"y":3000,"material_id":2,"price":10,"stock_m3":560}'
call $engineer PUT /sites/1/haul-rate '{"per_m3_km":0.5}'
call $engineer GET '/sites/1/loads?ticket=T1' | jq '.items[0] | .distance_m, .cost'  # 500, 3.25
call $engineer GET /sites/1/forecast
kill $server
```

```json
{
  "outcome": "surplus_and_shortfall", "surplus_loose_m3": 698, "shortfall_compacted_m3": 600,
  "hauls": [
    {"from_area_id": 1, "to_area_id": 2, "material_id": 1, "loose_m3": 11002, "compacted_m3": 8040, "distance_m": 500, "cost": 2751}
  ],
  "to_dispose": [
    {"area_id": 1, "material_id": 1, "loose_m3": 698, "tip_id": 4, "distance_m": 4000, "cost": 6980}
  ],
  "to_buy": [
    {"area_id": 3, "compacted_m3": 600, "choices": [{"material_id": 2, "loose_m3": 730}],
     "orders": [{"supplier_id": 5, "loose_m3": 560, "compacted_m3": 460, "distance_m": 2000, "cost": 6160}],
     "unsourced_m3": 140}
  ],
  "cost": 15891, "complete": false, "warnings": []
}
```

Before you act on a forecast, read its [warnings](#warnings) and [its limits](#the-forecasts-limits). The rest of this page is the reference, and NOTES.md has the finer rules.

## Running a server
Set `DATABASE_URL`, as in `postgres://user:password@127.0.0.1/earthworks`, and `ADMIN_TOKEN`, and run `tmp/main`. It makes its own tables, and several copies can share them. `HOST` and `PORT` default to 127.0.0.1 and 8080.

A site can have 50 materials, 500 areas, 100,000 surveys and 1,000,000 loads, counting voided ones. At that size a report takes about 1.5 s, and the server about 200 MB. Twenty reports at once took 1.5 GB, and held up loads for as long as 7 s, even on other sites. After you restore or upgrade the database, run `analyze`, or such a site's reports can time out.

## Accounts
Every route but `/healthz` needs a bearer token. The admin is account 1, whose only token is `ADMIN_TOKEN`. The admin adds accounts with `POST /accounts`, lists them with `GET /accounts`, replaces one's token with `POST /accounts/:id/token`, and opens sites with `POST /sites`. So can any account whose `role` is `staff`, and not `member`. Staff can therefore read any site and its prices by taking its engineer's token, which locks that engineer out.

To lock someone out, replace their token. If they were staff, they may have added accounts or taken others' tokens, so replace those too, starting with the staff. If they knew `ADMIN_TOKEN`, first restart every copy with a new one.

## A site's routes
`GET /sites` lists your own sites. The routes below are under `/sites/:site`, and are 404 to anyone who isn't a member.

| Route | Who | What it does |
|-|-|-|
| `GET /members`, `PUT` or `DELETE /members/:account_id` | Engineer | A member's `job` is `engineer`, `hauler` or `surveyor`. |
| `POST /materials`, `PUT /materials/:id` | Engineer | A material has a `name` and a `soil_type`. It starts from its type's usual factors, unless you send `estimate: {swell, compaction}`. |
| `POST /areas`, `PUT` or `DELETE /areas/:id` | Engineer | An area has a `name`, a `kind`, `x` and `y` in whole metres, and its kind's fields. |
| `GET /materials`, `GET /areas` | Any member | Only an engineer sees `fees`, `price` and `stock_m3`. |
| `GET` or `PUT /haul-rate` | Engineer | `per_m3_km` is the cost of carrying a loose m³ one kilometre. It's null until it's set. |
| `POST /loads` | Hauler | A load has a `ticket`, `from_area_id`, `to_area_id`, `loose_m3`, `left_at` and `arrived_at`. |
| `GET /loads?area_id=&ticket=`, `POST /loads/:id/void` | Engineer, or a hauler for their own | To correct a load, void it and enter it again. |
| `POST /surveys` | Surveyor | A survey has an `area_id`, `flown_at` and `volume_m3`. |
| `GET /surveys?area_id=`, `POST /surveys/:id/void` | Engineer or surveyor | A surveyor voids only their own. |
| `GET /totals` | Engineer | It adds up the loose volume hauled, excavated, bought, stockpiled, placed and disposed of. |
| `GET /factors` | Engineer | It gives each material's estimated and fitted factors, and the loose volume that they were learned from. |
| `GET /progress` | Engineer | It gives each area's latest survey, its volume now, and what remains. |
| `GET /areas/:id/periods` | Engineer | It compares each period's loads with the change that was surveyed. |
| `GET /forecast` | Engineer | It gives the plan, as in the example. |

| `kind` | Fields | What a survey measures |
|-|-|-|
| `excavation` | `material_id`, `design_m3` (bank) | All that has been dug, in bank volume |
| `stockpile` | `material_id` | What's in the pile, in loose volume |
| `fill` (an embankment) | `forbids` (soil types), `design_m3` (compacted) | All that has been placed, in compacted volume |
| `supplier` | `material_id`, and optionally `price` and `stock_m3` | It isn't surveyed |
| `tip` | Optionally `forbids`, and `fees` by soil type | It isn't surveyed |

The soil types are `topsoil`, `peat`, `clay`, `silt`, `sand`, `gravel`, `rock` and `contaminated`.

A `PUT` replaces the whole material or area, so an `estimate`, `fees`, `price` or `stock_m3` that you leave out is lost. A ban can't be lost that way, since the `PUT` of a tip that has one gets 400 if `forbids` is missing or null. Send `[]` to lift it.

Lists other than reports take `limit`, and `after` from the last page's `next`. An empty `after` means the first page. A list, a report or `GET /haul-rate` gives 400 for a parameter that it doesn't take, or for an empty filter, and names it. You can retry a write safely if you send an `idempotency-key` header.

## Refusals
An error is `{"error": "…"}`. These also have a `code`.

| Status | `code` | Why it was refused |
|-|-|-|
| 400 | `bad_time` | A load or a survey is dated before 1970, or over five minutes from now. |
| 400 | `unknown_area`, `unknown_material` | The site has no such area or material. |
| 400 | `odd_key` | The `idempotency-key` is empty, or was sent twice. |
| 409 | `key_reused` | The key was used for a different request. |
| 409 | `already_done` | The write was done before, and its reply can't be sent again. |
| 409 | `admin_token` | The admin's token can only be changed in `ADMIN_TOKEN`. |
| 409 | `unknown_account` | The member or the new site's engineer has no account. |
| 409 | `own_seat` | An engineer can't change or remove their own membership. |
| 409 | `site_full` | The site has as many materials, areas, loads or surveys as it can. |
| 409 | `name_taken` | Another of the site's areas, or of its materials, has that name. |
| 409 | `fixed_field` | An area's kind and material never change. |
| 409 | `area_in_use` | An area can't be deleted once it has a load or a survey, even a voided one. |
| 409 | `same_area` | A load has to go from one area to another. |
| 409 | `not_a_source` | Soil doesn't leave a fill or a tip. |
| 409 | `not_a_destination` | Soil doesn't go to an excavation or a supplier. |
| 409 | `mixed_stockpile` | The stockpile holds another material. |
| 409 | `forbidden_soil` | The fill or tip forbids the load's type, or a new ban or type would forbid a live load. |
| 409 | `duplicate_ticket` | This account has a live load with that ticket. Another driver's account can still enter it, and it then counts twice. |
| 409 | `duplicate_survey` | The area has a live survey at that instant. |
| 409 | `off_site` | Suppliers and tips aren't surveyed. |

## The forecast
Excavation surveys give each material's swell, and fill surveys then give its compaction, by least squares, so a fill can mix materials. A period that no soil could explain is left out, unless the periods around it make up for it. An area's volume now is its latest survey plus the loads since.

The `outcome` is `balanced`, `surplus` or `shortfall`, or `surplus_and_shortfall` when the spare soil is forbidden where it's needed. Each of a purchase's `choices` is a material that its fill allows, in the amount that would finish it. Without a rate, the hauls place as much soil as the fills allow, with the least loose volume times straight-line distance.

### Prices
Fees and prices are for a loose m³, and run from 0 to 10,000. The rate runs from 0.01 to 100, and all three have two decimals at most. A tip can't have a fee for a type that it forbids. `stock_m3` is all the loose volume that a supplier will sell the site, including its loads so far, and there's no limit if it's left out.

Once the site has a rate, spare soil may go to a tip that has a fee for its type, and a fill may order from suppliers that have a price. The plan has these aims, in order:

1. It places as much of the site's own soil as the fills allow, whatever that costs.
2. It leaves the least compacted volume with no tip or no supplier.
3. It costs the least.

A line's `cost` is `loose_m3` × (any fee or price + the rate × `distance_m` / 1,000), rounded with halves up. Soil with no tip has a null `tip_id`, `distance_m` and `cost`, and what a fill's `orders` don't cover is its `unsourced_m3`. Either makes `complete` false, and isn't in the total.

Each load shows its straight-line `distance_m`. With a rate, an engineer also sees its `cost`, by the same formula to two decimals. That's null if a price or a fee is missing, and 0 if the load is voided. A hauler never sees it, since it would give away the prices. No history is kept, so **a new price changes the cost shown for old loads.** Check a bill before you enter the prices that follow it.

### Warnings
The records can't show which of them is wrong, so a warning changes no figure.

| `code` and fields | When it's given | What to do |
|-|-|-|
| `doubtful_survey`, with `area_id`, `survey_id` and `unexplained_m3` | An area's latest survey that isn't a repeat differs from what its period's loads explain by more than 250 m³, and by more than a fifth of what they explain. A first survey with no loads before it is exempt. | Read the area's periods, since the fault may be in this survey, the one before it or the tickets. Have it corrected, or fly again. |
| `overdrawn_stockpile`, with `area_id` and `now_m3` | A pile's volume now is below zero. The soil that it never got shows as surplus, or hides a shortfall. | Have missing loads entered and doubled ones voided, or survey the pile. |
| `unusual_factor`, with `material_id`, `factor`, `estimate` and `fitted` | A fitted `swell` or `compaction` is more than a fifth of its estimate away from it. | Look for lost tickets, or an area that was begun before its records. If the soil really behaves that way, correct its `estimate`. |

A survey is a **repeat** if its period has no loads, and it's within 250 m³ of the live survey before it. So flying again and getting much the same figure keeps a warning.

### The forecast's limits
An empty list of warnings doesn't mean that the records are right. Any of these can happen with no warning.

- **An area that was begun before its records teaches a wrong factor.** Have a survey entered that was flown before its first load.
- **A period that some soil could explain is used,** even if it has lost a few tickets or ends with a wrong latest survey. Flying again may leave a wrong survey in the fit, so have it voided.
- **It takes three right periods to show which is wrong.** A wrong survey adds to one period what it takes from the next, so the fit has to use both or neither. Unless each of the area's materials has three other periods to itself, the fit may keep half of the error, or take right periods to make up for lost tickets.
- **Rough surveys can hide an error of up to about ten times their scatter, scaled up.** The scatter is the most that another period differs, in m³, from what their typical ratio would give it. Scale it by the area's longest period over its shortest. So 20 m³ of scatter, with one period ten times as long as the rest, may leave half of an error of up to 2,000 m³ in the fit. The limit can be higher in a fill of several materials, or in an area that has had only a few loads.
- **A material that has only been a small part of a mix has an unsteady compaction,** though its evidence counts all of its loads. A survey error of 1% has moved one from 0.92 to 1.07. Trust it only once it has had periods to itself.
- **Each area and each line is rounded by itself, to whole cubic metres.** So ten excavations that balance exactly can show a `shortfall` of 5 m³, and following a haul can overdraw a pile by 1 m³. A supplier's orders can pass its loose stock by about half a cubic metre each.
- **A priced plan is very nearly the cheapest.** It meets the first two aims exactly. Each compacted m³ may cost too much by a four-billionth of what one costs on the dearest possible trip. Rounding then moves each line's `cost` by up to about the cost of half a loose m³, plus 0.5.

## What's proved, and what's tested
The proofs take the records and the fitted factors as given. **The factors themselves aren't proved,** so a forecast can keep every rule here and still be far out. Nor is it proved that a report always gets an answer. Reading the records, leaving out voided ones, showing a site at one moment and copying results into replies are only tested.

- **Soil never goes where it's forbidden.** Which trips a load may make is proved, and the database checks each live load too, even after a revision. The plan's hauls and orders are checked on every call. That a tip keeps its ban unless `forbids` is sent is only tested.
- **Soil is counted once.** It's proved that a stop at a stockpile adds only to the hauling, and that what was dug or bought equals what was stockpiled, placed or disposed of. That a load counts under the right one of the last four is only tested. The database refuses an account's ticket a second time.
- **Each load is in exactly one period at each end.** This is proved.
- **Progress follows from the latest survey and the loads since.** This is proved, with each conversion right to 0.01 m³.
- **The fit finds the factors.** This is only tested, on simulated seasons with rough surveys, wrong ones and lost tickets. So is the choice of periods, though it's proved that an excavation's period is judged possible exactly when its swell is 0.9 to 2.
- **The plan neither loses nor invents soil.** Every call checks that no source gives more than it has, no fill gets more than it lacks, and no supplier sells more compacted volume than it has left. It also checks that nothing is bought for a fill while soil that it would take is disposed of. It's proved that the forecast shows that plan, with real areas and materials, and that its summary agrees with its lists.
- **The plan is the best one.** This is only tested, against every possible plan for small sites. With a rate, it's proved that spare soil gets a tip whenever one allows it and has a fee for it.
- **Costs follow from what's shown.** It's proved that each line's and each load's `cost` follows from its volume, distance and prices, and that nothing is priced without a rate. The distances are only tested. So is that a listed load gets its own areas' prices, and that prices change no warning or other report.
- **The warnings are complete.** It's proved that everything which meets a warning's rule is listed once, with the right figures, and nothing else is. With the same factors, a repeat that follows an area's other surveys is proved to leave its `doubtful_survey` as it was.
- **People see and do only what their job allows.** It's proved that only `ADMIN_TOKEN` signs in as the admin, and that a load's `cost` goes only to a caller who may see prices. Who that is, every other rule of access, the refusals and races between callers are only tested.
