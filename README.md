# Earth Dug, Hauled and Packed

An HTTP service on Postgres that reconciles truckloads of soil with aerial surveys. Haulers record loads, a mapping firm enters the volumes it measures, and the service learns how each material swells and compacts. The site engineer gets what remains to be moved, suggested hauls, and an estimate of the soil to buy or dispose of. With prices, it also says which tips and suppliers to use, and what it will all cost.

Soil has three volumes, all in cubic metres: **bank** in the ground, **loose** in a truck or a stockpile, and **compacted** in a fill. A material's `swell` is loose over bank, and its `compaction` is compacted over bank.

## Running it
Build it with `stet build`, and give it a database on Postgres 14 or later. It makes its own tables, and several copies can share them. `HOST` and `PORT` default to 127.0.0.1 and 8080.

```sh
export ADMIN_TOKEN=$(openssl rand -hex 16)
DATABASE_URL=postgres://user:password@127.0.0.1/earthworks tmp/main &
```

Then, on an empty database:

```sh
call() { curl -sS -H "Authorization: Bearer $1" -X "$2" "127.0.0.1:8080$3" ${4:+--json} ${4:+"$4"}; echo; }
account() {
  id=$(call $ADMIN_TOKEN POST /accounts '{"name":"'$1'","role":"member"}' | jq .id)
  call $ADMIN_TOKEN POST /accounts/$id/token | jq -r .token
}
engineer=$(account Eve) hauler=$(account Hal) surveyor=$(account Sue)  # accounts 2, 3 and 4

call $ADMIN_TOKEN POST /sites '{"name":"Bypass","engineer_id":2}'
call $engineer PUT /sites/1/members/3 '{"job":"hauler"}'
call $engineer PUT /sites/1/members/4 '{"job":"surveyor"}'
call $engineer POST /sites/1/materials '{"name":"Till","soil_type":"clay"}'
call $engineer POST /sites/1/areas '{"name":"Hill","kind":"excavation","x":0,"y":0,"material_id":1,"design_m3":10000}'
call $engineer POST /sites/1/areas '{"name":"Ramp","kind":"fill","x":300,"y":400,"forbids":["peat"],"design_m3":9000}'
call $engineer GET /sites/1/forecast | jq .outcome  # "balanced"

for n in $(seq 100); do
  call $hauler POST /sites/1/loads '{"ticket":"T'$n'","from_area_id":1,"to_area_id":2,"loose_m3":13,
    "left_at":"2026-05-04T08:00:00Z","arrived_at":"2026-05-04T08:10:00Z"}' > /dev/null
done
call $surveyor POST /sites/1/surveys '{"area_id":1,"flown_at":"2026-05-04T18:00:00Z","volume_m3":1000}'
call $surveyor POST /sites/1/surveys '{"area_id":2,"flown_at":"2026-05-04T18:00:00Z","volume_m3":960}'
call $engineer GET /sites/1/forecast | jq '.outcome, .surplus_loose_m3'  # "surplus", 698
```

## The API
Send a bearer token. The admin adds accounts (`POST /accounts`), lists each one's `id`, `name` and `role` (`GET /accounts`), gives each a token that replaces its last (`POST /accounts/:id/token`), and opens sites (`POST /sites`). An account whose `role` is `staff`, and not `member`, can do all of that too. The admin is account 1, and its only token is `ADMIN_TOKEN`, so asking for another gives 409 `admin_token`. `GET /sites` lists your own. The rest is under `/sites/:site`, and is 404 to anyone who isn't a member.

| Route | Who | What |
|-|-|-|
| `GET /members`, `PUT` or `DELETE /members/:account_id` | Engineer | A `job`: `engineer`, `hauler` or `surveyor` |
| `POST /materials`, `PUT /materials/:id` | Engineer | `name`, `soil_type`, and optionally `estimate: {swell, compaction}` in place of the type's usual factors |
| `POST /areas`, `PUT` or `DELETE /areas/:id` | Engineer | `name`, `kind`, `x` and `y` in whole metres, and the kind's fields below |
| `GET /materials`, `GET /areas` | Any member | Only an engineer sees `fees`, `price` and `stock_m3` |
| `GET` or `PUT /haul-rate` | Engineer | `per_m3_km`, the cost of carrying a loose m³ one kilometre, from 0.01 to 100. It's null until it's set |
| `POST /loads` | Hauler | `ticket`, `from_area_id`, `to_area_id`, `loose_m3`, `left_at`, `arrived_at` |
| `GET /loads?area_id=&ticket=`, `POST /loads/:id/void` | Engineer, or a hauler for their own | To correct a load, void it and enter it again. Each load shows its `distance_m`, and to an engineer its `cost` |
| `POST /surveys` | Surveyor | `area_id`, `flown_at`, `volume_m3` |
| `GET /surveys?area_id=`, `POST /surveys/:id/void` | Engineer or surveyor | A surveyor voids only their own |
| `GET /totals` | Engineer | Loose volume hauled, excavated, bought, stockpiled, placed and disposed of, by the tickets |
| `GET /factors` | Engineer | Each material's estimated and fitted factors, and the loose volume that they were learned from |
| `GET /progress` | Engineer | Each area's latest survey, its volume now, and what remains |
| `GET /areas/:id/periods` | Engineer | The loads between each survey and the next, beside the change that was surveyed |
| `GET /forecast` | Engineer | `outcome`, suggested `hauls`, `to_dispose`, `to_buy` and `warnings`, and with a rate, their costs |

| `kind` | Fields | A survey gives |
|-|-|-|
| `excavation` | `material_id`, `design_m3` (bank) | All that has been dug so far, in bank volume |
| `stockpile` | `material_id` | What's in the pile, in loose volume |
| `fill` (an embankment) | `forbids` (soil types), `design_m3` (compacted) | All that has been placed so far, in compacted volume |
| `supplier` | `material_id`, and optionally `price` and `stock_m3` | Not surveyed |
| `tip` | Optionally `forbids`, and `fees` by soil type | Not surveyed |

If a tip forbids anything, a `PUT` that leaves out `forbids`, or makes it null, gets 400, as it does for any fill. Send `[]` to lift a ban.

The soil types are `topsoil`, `peat`, `clay`, `silt`, `sand`, `gravel`, `rock` and `contaminated`. An `outcome` is `balanced`, `surplus`, `shortfall`, or `surplus_and_shortfall` when the spare soil is forbidden where it's needed.

To lock someone out, replace their account's token. If they were staff, they may also have added accounts or taken others' tokens, so go through `GET /accounts` and replace those too, starting with the staff. If they knew `ADMIN_TOKEN`, first restart every copy with a new one.

Lists other than reports take `limit`, and `after` from the last page's `next`. An empty `after` means the first page. A list, a report or `GET /haul-rate` gives 400, naming the parameter, for one that it doesn't take, or for an empty `ticket` or `area_id`. A write can be retried safely with an `idempotency-key` header. An error is `{"error": "…"}`, and a 409 also has a `code`, such as `duplicate_ticket` or one of these:

| `code` | What was refused |
|-|-|
| `name_taken` | Adding or renaming an area or a material, with a name that's in use |
| `forbidden_soil` | A load that its fill or tip forbids, or a change to an area's `forbids` or a material's type that would forbid a live load |
| `area_in_use` | Deleting an area that has a load or a survey, even a voided one |
| `unknown_account` | Giving a job to an account that doesn't exist, or opening a site for one |

## Pricing the plan
Fees and prices are for a loose m³, from 0 to 10,000. They and the rate have two decimals at most. A tip can't have a fee for a type that it forbids. `stock_m3` is all the loose volume that a supplier will sell the site, including its live loads so far, and there's no limit if it's left out. None of this changes the forecast until the site has a rate. To go on with the site above:

```sh
call $engineer POST /sites/1/materials '{"name":"Sand","soil_type":"sand"}'
call $engineer POST /sites/1/areas '{"name":"Drain","kind":"fill","x":0,"y":1000,"forbids":["clay"],"design_m3":600}'
call $engineer POST /sites/1/areas '{"name":"Quarry","kind":"tip","x":0,"y":4000,"fees":{"clay":8}}'
call $engineer POST /sites/1/areas '{"name":"Pit","kind":"supplier","x":0,"y":3000,"material_id":2,"price":10,"stock_m3":560}'
call $engineer PUT /sites/1/haul-rate '{"per_m3_km":0.5}'
call $engineer GET /sites/1/forecast
```

```json
{
  "outcome": "surplus_and_shortfall", "surplus_loose_m3": 698, "shortfall_compacted_m3": 600,
  "hauls": [
    {"from_area_id": 1, "to_area_id": 2, "material_id": 1, "loose_m3": 11002, "compacted_m3": 8040, "distance_m": 500, "cost": 2751}
  ],
  "to_dispose": [
    {"area_id": 1, "material_id": 1, "loose_m3": 698, "tip_id": 4, "distance_m": 4000, "cost": 6980}
  ],
  "to_buy": [
    {"area_id": 3, "compacted_m3": 600, "choices": [{"material_id": 2, "loose_m3": 730}],
     "orders": [{"supplier_id": 5, "loose_m3": 560, "compacted_m3": 460, "distance_m": 2000, "cost": 6160}],
     "unsourced_m3": 140}
  ],
  "cost": 15891, "complete": false, "warnings": []
}
```

Spare soil may go to a tip that has a fee for its type, and a fill may order from suppliers that have a price and whose soil it allows. Hauls, tips and orders are chosen together, by these aims in order:

1. Place as much of the site's own soil as the fills allow, whatever it costs.
2. Leave the least compacted volume with no tip or no supplier.
3. Cost the least.

A line's `cost` is `loose_m3` × (its fee or price, if any, + the rate × `distance_m` / 1,000), rounded with halves up. Soil with no tip has a null `tip_id`, `distance_m` and `cost`, and what a fill's `orders` don't cover is its `unsourced_m3`. Either makes `complete` false, and isn't in the total `cost`.

**How near it is to the cheapest.** Plans are compared in whole compacted cubic metres and whole metres of distance, before their lines are rounded. The first two aims are met exactly. For each compacted m³ that it moves, the plan costs more than the cheapest by at most a four-billionth of what one costs on the dearest trip that it could have chosen. If that trip costs 400 a compacted m³, a plan that moves 1,000,000 m³ is within 0.1 of the cheapest. At the highest prices and the longest distances, it's within 0.0024 for each m³. Rounding then moves each line's `cost` by up to about the cost of half a loose m³, and another 0.5, so a different plan could show a total that's lower by both plans' rounding. The bound follows from the method, and is tested, not proved.

## What each load cost
A load's `distance_m` is the straight line between its two areas, in whole metres, as the forecast gives it. Once the site has a rate, an engineer's list of loads also has each one's `cost`. A hauler never gets that field, since it would give away the prices. To go on with the site above:

```sh
call $engineer GET '/sites/1/loads?ticket=T1' | jq '.items[0] | .distance_m, .cost'  # 500, 3.25
```

`cost` is `loose_m3` × (the rate × `distance_m` / 1,000 + the supplier's price, if it came from one, + the tip's fee for its type, if it went to one), rounded to two decimals with halves up. It's null if that price or fee is missing, but not if it's 0. A supplier's stock makes no difference. A voided load keeps its `distance_m`, and always costs 0.

**A new price changes the cost shown for old loads.** No history is kept, so both fields go by the areas, materials, prices and rate as they are now. Check a bill before you enter the prices that follow it.

## When the forecast is in doubt
The records can't show which of them is wrong, so a warning changes no figure. Look into each of the forecast's `warnings` before you book a tip or buy soil.

| `code` | Fields | When | What to do |
|-|-|-|-|
| `doubtful_survey` | `area_id`, `survey_id`, `unexplained_m3` | An area's latest survey that isn't a repeat differs from what its period's loads explain by more than 250 m³, and by more than a fifth of what they explain. A first survey with no loads before it is exempt | Read the area's periods. The fault may be in this survey, the one before it, or the tickets between them. Have a wrong entry voided and entered again, and a missing ticket entered, or have the area flown again |
| `overdrawn_stockpile` | `area_id`, `now_m3` | A pile's volume now is below zero. The soil that it never got shows as surplus, or hides a shortfall | Have the missing loads into the pile entered, void any out of it that are doubled, or have it surveyed |
| `unusual_factor` | `material_id`, `factor` (`swell` or `compaction`), `estimate`, `fitted` | A fitted factor differs from its estimate by more than a fifth of the estimate | If an area was begun before its records, have a survey entered that was flown before its first load. Look for lost tickets in the periods. If the soil really behaves that way, correct the material's `estimate` |

A survey is a **repeat** if it isn't its area's first live one, its period has no loads, and it's within 250 m³ of the live survey before it. So flying again and getting much the same figure keeps a warning. Volumes still go by the latest survey of all.

**Flying again may leave a wrong survey in the fit,** even if the new one is right. Once you know that a survey is wrong, have it voided.

Smaller errors pass unwarned. So does a wrong baseline, or an error in an earlier period, unless it sets off one of these. An empty list doesn't mean that the records are right.

## How it estimates
Excavation surveys give each material's swell, and fill surveys then give its compaction, by least squares, so a fill can mix materials. A period that no soil could explain is left out, unless the periods around it make up for it. An area's volume now is its latest survey plus the loads since, converted by the fitted factors. Without a rate, the suggested hauls place as much soil as the fills allow, with the least loose volume times straight-line distance. NOTES.md has the finer rules.

**It takes three right periods to show which is wrong.** Say that an area has one wrong survey, or has lost tickets in one or two periods, and its other records are right. If each of its materials has three other periods to itself, the two periods around that survey are both used or both left out, and no right period makes up for the lost tickets. That's so whatever the periods' sizes and the estimates. With fewer such periods, the fit may go by whichever periods have most of the volume, and keep half of an error with no warning. So may it if the error is no more than the other periods' scatter, scaled up to its size. A period that some soil could explain is used, even if it has lost a few tickets or ends with a wrong latest survey.

**A small survey error can swing the compaction of a material that has only been a small part of a mix,** even if the next survey undoes it. An error of 1% in a fill of clay with a little sand has moved the sand's from 0.92 to 1.07, with no warning. Trust such a factor only once that material has had periods to itself.

A site can have 50 materials, 500 areas, 100,000 surveys and 1,000,000 loads, counting voided ones. At that size one report took about 1.5 s, and the server under 200 MB (slow/full_site.sh). Twenty at once took 1.5 GB, and held up loads for 2 to 7 s. A page of 500 loads with their costs took about 0.01 s, and finding one by its ticket about 0.2 s. Pricing a plan for 500 areas took under 0.2 s (test/priced_site.py). After restoring or upgrading the database, run `analyze`, or such a site's reports can time out until Postgres has its statistics again.

## What's proved, and what's tested
**Proved,** of the arithmetic in src/earth/:
- A trip is allowed exactly when it goes from an excavation, a stockpile or a supplier to a fill or a tip that doesn't forbid its type, or to another stockpile of the same material. The totals can count any such trip.
- A load is added to exactly one survey period at its source, by when it left, and one at its destination, by when it arrived.
- Every load adds to the hauling, and only one from an excavation adds to the excavation. A stop at a stockpile adds to the hauling alone. What was dug or bought equals what was stockpiled, placed or disposed of. That a load rightly counts as bought, stockpiled, placed or disposed of is only tested.
- Each conversion between bank, loose and compacted volume is right to the nearest 0.01 m³, and converting back gives what you started with, to within 0.02 m³.
- An area's volume now is its latest survey plus the loads since, each converted by its own material's factors. What remains is its design less that, or all of a stockpile.
- An excavation's loads and surveys are judged possible exactly when they imply a swell of 0.9 to 2. Which periods the fit then learns from is only tested.
- In the forecast, each haul and disposal names a real source and that source's own material. Each purchase names a real fill, and offers just the materials which that fill allows, each in the amount that would finish it.
- What a source has left is hauled or disposed of, and what a fill lacks is hauled or bought. That's exact in whole compacted cubic metres, and each loose volume is converted from those and rounded. The outcome, the surplus and the shortfall agree with the lists.
- With a rate, each line's cost follows from the loose volume and the distance that it shows, and `cost` and `complete` agree with the lines. Without one, the forecast has no priced field.
- With a rate, spare soil goes to a real tip that allows its type and has a fee for it, whenever there is one. Each order is from a real supplier, at its price. A fill's orders and `unsourced_m3` add up to what it must buy.
- With a rate, a live load's `cost` follows from its loose volume, the distance that it shows, and its price and fee, to the nearest 0.01 with halves up. It's null exactly when that price or fee is missing, and is never negative. A voided load's is 0. Without a rate, there's none.
- Every area and material that meets a warning's rule is listed once for it, with the right figures, and no other is.
- With the same factors, a repeat that follows an area's other surveys neither raises, clears nor changes its `doubtful_survey` warning.

These proofs take the records and the fitted factors as given. **The factors themselves aren't proved,** so a forecast can keep every rule above and still be far out. Nor is it proved that a report always gets an answer.

**Proved,** of signing in: a caller is taken for the admin only if their token has matched `ADMIN_TOKEN`, whatever the database holds. That the right tokens do work is only tested. So is signing in as staff, which gives the same powers.

**Proved,** of the routes for loads: a new load's reply has no `cost`, and a list has none unless its caller may see prices. That only engineers may, and that they do get `cost`, is only tested.

**Checked on every call,** so that the forecast fails if its plan would break one of these:
- No haul or order is of soil that its fill forbids.
- No source gives more than it has, and no fill gets more than it lacks.
- Nothing is bought for a fill while soil that it would take is disposed of.
- A supplier's orders don't exceed what it has left, in compacted volume.

It's proved that the forecast then shows that plan without breaking any of them.

**Checked by the database,** whichever route or program writes: each live load's trip is one that's allowed above, even after its areas or its material are revised. One hauler's account has no two live loads with the same ticket on a site. A tip has no fee for a type that it forbids.

**Only tested:**
- The fit: against simulated seasons with known factors, rough or mistyped surveys and lost tickets, and that no nearby factors within the limits have less error. Also which periods it joins, and which it leaves out, against drawn seasons with periods of 1 to 90,000 m³, up to three materials and any estimates.
- That the hauls place as much soil as any plan could, and are the cheapest that do (against every plan for small sites).
- That a priced plan meets its three aims (against every plan for small sites), including that each tip is the cheapest and that no usable supplier is passed over. Also that the same records give the same plan.
- Every `distance_m`, and that a load and the forecast show the same one for the same two areas.
- That each load in a list is costed from its own record, its own areas and the present prices.
- That prices change no warning and no other report.
- The order of the warnings and of a fill's orders.
- Reading the records from the database, leaving voided ones out of the reports, and copying the results into each reply. Also that a report shows its site at one moment, even while loads and surveys are being entered and voided.
- That a tip's ban changes only when `forbids` is sent.
- The routes, who may do what, the codes of their refusals, and races between callers and between copies of the server.
- That no reply tells a hauler or a surveyor a site's prices, stocks or rate.
- That no reply tells a hauler what a rival carried or a surveyor measured, or a surveyor what was carried. Ids are consecutive across all sites, so their gaps do show how many entries others have made.
