{"plan":{"title":"Test Hill","trail":{"legs":[{"id":1,"landmark":"L1","ground":{"length":1.00,"slope":4,"surface":"paved","width":60,"has_steps":false},"stop_minutes":0},{"id":2,"landmark":"L2","ground":{"length":1.00,"slope":4,"surface":"paved","width":60,"has_steps":false},"stop_minutes":0},{"id":3,"landmark":"L3","ground":{"length":1.00,"slope":4,"surface":"paved","width":60,"has_steps":false},"stop_minutes":0},{"id":4,"landmark":"L4","ground":{"length":1.00,"slope":4,"surface":"paved","width":60,"has_steps":false},"stop_minutes":0},{"id":5,"landmark":"L5","ground":{"length":1.00,"slope":4,"surface":"paved","width":60,"has_steps":false},"stop_minutes":0}],"shortcuts":[{"id":100,"name":"Cutoff","from_id":1,"to_id":0,"ground":{"length":0.90,"slope":0,"surface":"paved","width":60,"has_steps":false},"is_closed":true}]},"members":[{"id":3,"name":"Hal","equipment":"handcycle","speed":3.0,"rest_minutes":10,"rest_every":60,"limits":{"surfaces":["paved","boardwalk","dirt","gravel"],"steepest":15,"width":36,"takes_steps":false},"entered":{"surfaces":["paved","boardwalk","dirt","gravel","rocky","sand"],"steepest":100,"width":6,"takes_steps":true}},{"id":0,"name":"Wen","equipment":"on_foot","speed":2.4,"rest_minutes":1,"rest_every":600,"limits":{"surfaces":["paved","boardwalk","dirt","gravel","rocky","sand"],"steepest":35,"width":18,"takes_steps":true},"entered":{"surfaces":["paved","boardwalk","dirt","gravel","rocky","sand"],"steepest":100,"width":6,"takes_steps":true}}],"start":"08:00:00","deadline":"12:25:00","margin_minutes":20},"hike":{"started":1803895200,"entries":[{"at":1803895200,"event":{"set_off":{"out":0}}},{"at":1803897600,"event":{"arrive":[1,{"surface":"paved","planned":2400,"actual":2400}]}},{"at":1803897600,"event":{"set_off":{"shortcut":0}}},{"at":1803898800,"event":"pause"},{"at":1803899040,"event":{"turn_resting":89}}],"departures":[]},"rehearsal_clock":1803899040}
