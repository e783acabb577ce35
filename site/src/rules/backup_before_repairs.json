{"wards":[[1,{"name":"Alder","guess":{"sheets":24,"towels":24},"opened":"2027-03-01T09:00:00.000Z","is_closed":false}],[2,{"name":"Birch","guess":{"sheets":24,"towels":120},"opened":"2027-03-01T09:00:00.000Z","is_closed":false}],[3,{"name":"Cedar","guess":{"sheets":96,"towels":48},"opened":"2027-03-01T09:00:00.000Z","is_closed":false}]],"books":{"carts":[[1,{"place":"washing","load":{"sheets":37,"towels":58},"since":"2027-03-01T17:00:00.000Z","circuits":0,"shortfalls":{"ward":1,"on_ward":{"sheets":3,"towels":0},"at_pickup":{"sheets":0,"towels":2}}}],[2,{"place":{"ward":2},"load":{"sheets":40,"towels":60},"since":"2027-03-01T15:00:00.000Z","circuits":0}],[3,{"place":"pickup","load":{"sheets":39,"towels":60},"since":"2027-03-02T03:00:00.000Z","circuits":0,"shortfalls":{"ward":3,"on_ward":{"sheets":1,"towels":0},"at_pickup":{"sheets":0,"towels":0}}}],[4,{"place":{"ward":1},"load":{"sheets":40,"towels":60},"since":"2027-03-01T18:00:00.000Z","circuits":0}],[5,{"place":"store","load":{"sheets":0,"towels":0},"since":"2027-03-01T09:00:00.000Z","circuits":0}],[6,{"place":"store","load":{"sheets":0,"towels":0},"since":"2027-03-01T09:00:00.000Z","circuits":0}],[7,{"place":"store","load":{"sheets":0,"towels":0},"since":"2027-03-01T09:00:00.000Z","circuits":0}]],"shelf":{"sheets":340,"towels":260},"ledger":{"put_into_service":{"sheets":500,"towels":500},"worn_out":{"sheets":0,"towels":0},"missing":{"sheets":4,"towels":2},"tallies":[["store",{"handled":{"sheets":160,"towels":240},"lost":{"sheets":0,"towels":0},"found":{"sheets":0,"towels":0}}],[{"ward":1},{"handled":{"sheets":40,"towels":60},"lost":{"sheets":3,"towels":0},"found":{"sheets":0,"towels":0}}],["pickup",{"handled":{"sheets":37,"towels":60},"lost":{"sheets":0,"towels":2},"found":{"sheets":0,"towels":0}}],[{"ward":3},{"handled":{"sheets":40,"towels":60},"lost":{"sheets":1,"towels":0},"found":{"sheets":0,"towels":0}}]]},"next_number":8},"journal":{"entries":[{"at":"2027-03-01T09:00:00.000Z","event":{"put_into_service":{"sheets":500,"towels":500}}},{"at":"2027-03-01T09:00:00.000Z","event":{"cart_added":1}},{"at":"2027-03-01T09:00:00.000Z","event":{"cart_added":2}},{"at":"2027-03-01T09:00:00.000Z","event":{"cart_added":3}},{"at":"2027-03-01T09:00:00.000Z","event":{"cart_added":4}},{"at":"2027-03-01T09:00:00.000Z","event":{"cart_added":5}},{"at":"2027-03-01T09:00:00.000Z","event":{"cart_added":6}},{"at":"2027-03-01T09:00:00.000Z","event":{"cart_added":7}},{"at":"2027-03-01T15:00:00.000Z","event":{"ward_counted":[1,{"sheets":24,"towels":24}]}},{"at":"2027-03-01T15:00:00.000Z","event":{"ward_counted":[2,{"sheets":20,"towels":10}]}},{"at":"2027-03-01T15:00:00.000Z","event":{"ward_counted":[3,{"sheets":24,"towels":48}]}},{"at":"2027-03-01T15:00:00.000Z","event":{"moved":{"cart":1,"from":"store","to":{"ward":1},"since":"2027-03-01T09:00:00.000Z","expected":{"sheets":0,"towels":0},"counted":{"sheets":40,"towels":60},"unused":{"sheets":0,"towels":0},"difference":{"lost":{"sheets":0,"towels":0},"found":{"sheets":0,"towels":0},"unknown":{"sheets":0,"towels":0}}}}},{"at":"2027-03-01T15:00:00.000Z","event":{"moved":{"cart":2,"from":"store","to":{"ward":2},"since":"2027-03-01T09:00:00.000Z","expected":{"sheets":0,"towels":0},"counted":{"sheets":40,"towels":60},"unused":{"sheets":0,"towels":0},"difference":{"lost":{"sheets":0,"towels":0},"found":{"sheets":0,"towels":0},"unknown":{"sheets":0,"towels":0}}}}},{"at":"2027-03-01T15:00:00.000Z","event":{"moved":{"cart":3,"from":"store","to":{"ward":3},"since":"2027-03-01T09:00:00.000Z","expected":{"sheets":0,"towels":0},"counted":{"sheets":40,"towels":60},"unused":{"sheets":0,"towels":0},"difference":{"lost":{"sheets":0,"towels":0},"found":{"sheets":0,"towels":0},"unknown":{"sheets":0,"towels":0}}}}},{"at":"2027-03-01T16:00:00.000Z","event":{"moved":{"cart":1,"from":{"ward":1},"to":"pickup","since":"2027-03-01T15:00:00.000Z","expected":{"sheets":40,"towels":60},"counted":{"sheets":37,"towels":60},"unused":{"sheets":30,"towels":50},"difference":{"lost":{"sheets":3,"towels":0},"found":{"sheets":0,"towels":0},"unknown":{"sheets":0,"towels":0}}}}},{"at":"2027-03-01T17:00:00.000Z","event":{"moved":{"cart":1,"from":"pickup","to":"washing","since":"2027-03-01T16:00:00.000Z","expected":{"sheets":37,"towels":60},"counted":{"sheets":37,"towels":58},"unused":{"sheets":0,"towels":0},"difference":{"lost":{"sheets":0,"towels":2},"found":{"sheets":0,"towels":0},"unknown":{"sheets":0,"towels":0}}}}},{"at":"2027-03-01T18:00:00.000Z","event":{"moved":{"cart":4,"from":"store","to":{"ward":1},"since":"2027-03-01T09:00:00.000Z","expected":{"sheets":0,"towels":0},"counted":{"sheets":40,"towels":60},"unused":{"sheets":0,"towels":0},"difference":{"lost":{"sheets":0,"towels":0},"found":{"sheets":0,"towels":0},"unknown":{"sheets":0,"towels":0}}}}},{"at":"2027-03-02T03:00:00.000Z","event":{"moved":{"cart":3,"from":{"ward":3},"to":"pickup","since":"2027-03-01T15:00:00.000Z","expected":{"sheets":40,"towels":60},"counted":{"sheets":39,"towels":60},"unused":{"sheets":0,"towels":50},"difference":{"lost":{"sheets":1,"towels":0},"found":{"sheets":0,"towels":0},"unknown":{"sheets":0,"towels":0}}}}}],"uncounted":[]},"full_load":{"sheets":40,"towels":60},"timetable":{"times":[420,900],"margin_hours":8}}
