{"wards":[[1,{"name":"Alder","guess":{"sheets":24,"towels":24},"opened":"2027-02-27T17:00:00.000Z","is_closed":false}],[2,{"name":"Birch","guess":{"sheets":24,"towels":120},"opened":"2027-02-27T17:00:00.000Z","is_closed":false}]],"books":{"carts":[[1,{"place":{"ward":1},"load":{"sheets":40,"towels":60},"since":"2027-02-28T23:00:00.000Z","circuits":0}],[2,{"place":{"ward":2},"load":{"sheets":40,"towels":60},"since":"2027-03-01T00:00:00.000Z","circuits":0}],[3,{"place":"pickup","load":{"sheets":38,"towels":60},"since":"2027-02-28T23:00:00.000Z","circuits":0,"shortfalls":{"ward":1,"on_ward":{"sheets":2,"towels":0},"at_pickup":{"sheets":0,"towels":0}}}],[4,{"place":"store","load":{"sheets":0,"towels":0},"since":"2027-02-27T17:00:00.000Z","circuits":0}]],"shelf":{"sheets":80,"towels":120},"ledger":{"put_into_service":{"sheets":200,"towels":300},"worn_out":{"sheets":0,"towels":0},"missing":{"sheets":2,"towels":0},"tallies":[["store",{"handled":{"sheets":120,"towels":180},"lost":{"sheets":0,"towels":0},"found":{"sheets":0,"towels":0}}],[{"ward":1},{"handled":{"sheets":40,"towels":60},"lost":{"sheets":2,"towels":0},"found":{"sheets":0,"towels":0}}]]},"next_number":5},"journal":{"entries":[{"at":"2027-02-27T17:00:00.000Z","event":{"put_into_service":{"sheets":200,"towels":300}}},{"at":"2027-02-27T17:00:00.000Z","event":{"cart_added":1}},{"at":"2027-02-27T17:00:00.000Z","event":{"cart_added":2}},{"at":"2027-02-27T17:00:00.000Z","event":{"cart_added":3}},{"at":"2027-02-27T17:00:00.000Z","event":{"cart_added":4}},{"at":"2027-02-27T23:00:00.000Z","event":{"moved":{"cart":3,"from":"store","to":{"ward":1},"since":"2027-02-27T17:00:00.000Z","expected":{"sheets":0,"towels":0},"counted":{"sheets":40,"towels":60},"unused":{"sheets":0,"towels":0},"difference":{"lost":{"sheets":0,"towels":0},"found":{"sheets":0,"towels":0},"unknown":{"sheets":0,"towels":0}}}}},{"at":"2027-02-28T23:00:00.000Z","event":{"moved":{"cart":1,"from":"store","to":{"ward":1},"since":"2027-02-27T17:00:00.000Z","expected":{"sheets":0,"towels":0},"counted":{"sheets":40,"towels":60},"unused":{"sheets":0,"towels":0},"difference":{"lost":{"sheets":0,"towels":0},"found":{"sheets":0,"towels":0},"unknown":{"sheets":0,"towels":0}}}}},{"at":"2027-02-28T23:00:00.000Z","event":{"moved":{"cart":3,"from":{"ward":1},"to":"pickup","since":"2027-02-27T23:00:00.000Z","expected":{"sheets":40,"towels":60},"counted":{"sheets":38,"towels":60},"unused":{"sheets":0,"towels":36},"difference":{"lost":{"sheets":2,"towels":0},"found":{"sheets":0,"towels":0},"unknown":{"sheets":0,"towels":0}}}}},{"at":"2027-03-01T00:00:00.000Z","event":{"moved":{"cart":2,"from":"store","to":{"ward":2},"since":"2027-02-27T17:00:00.000Z","expected":{"sheets":0,"towels":0},"counted":{"sheets":40,"towels":60},"unused":{"sheets":0,"towels":0},"difference":{"lost":{"sheets":0,"towels":0},"found":{"sheets":0,"towels":0},"unknown":{"sheets":0,"towels":0}}}}},{"at":"2027-03-01T07:00:00.000Z","event":{"ward_counted":[2,{"sheets":70,"towels":50}]}}]},"full_load":{"sheets":40,"towels":60}}
