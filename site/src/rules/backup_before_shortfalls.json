{"wards":[[1,{"name":"Alder","guess":{"sheets":24,"towels":24},"opened":"2027-03-01T09:00:00.000Z","is_closed":false}],[2,{"name":"Birch","guess":{"sheets":24,"towels":120},"opened":"2027-03-01T09:00:00.000Z","is_closed":false}]],"books":{"carts":[[1,{"place":"pickup","load":{"sheets":4,"towels":60},"since":"2027-03-01T10:00:00.000Z","circuits":0}],[2,{"place":"washing","load":{"sheets":36,"towels":60},"since":"2027-03-01T11:00:00.000Z","circuits":0}],[3,{"place":"store","load":{"sheets":0,"towels":0},"since":"2027-03-01T09:00:00.000Z","circuits":0}],[4,{"place":"store","load":{"sheets":0,"towels":0},"since":"2027-03-01T09:00:00.000Z","circuits":0}]],"shelf":{"sheets":120,"towels":180},"ledger":{"put_into_service":{"sheets":200,"towels":300},"worn_out":{"sheets":0,"towels":0},"missing":{"sheets":40,"towels":0},"tallies":[["store",{"handled":{"sheets":80,"towels":120},"lost":{"sheets":0,"towels":0},"found":{"sheets":0,"towels":0}}],[{"ward":1},{"handled":{"sheets":40,"towels":60},"lost":{"sheets":36,"towels":0},"found":{"sheets":0,"towels":0}}],[{"ward":2},{"handled":{"sheets":40,"towels":60},"lost":{"sheets":10,"towels":0},"found":{"sheets":0,"towels":0}}],["pickup",{"handled":{"sheets":30,"towels":60},"lost":{"sheets":0,"towels":0},"found":{"sheets":6,"towels":0}}]]},"next_number":5},"journal":{"entries":[{"at":"2027-03-01T09:00:00.000Z","event":{"put_into_service":{"sheets":200,"towels":300}}},{"at":"2027-03-01T09:00:00.000Z","event":{"cart_added":1}},{"at":"2027-03-01T09:00:00.000Z","event":{"cart_added":2}},{"at":"2027-03-01T09:00:00.000Z","event":{"cart_added":3}},{"at":"2027-03-01T09:00:00.000Z","event":{"cart_added":4}},{"at":"2027-03-01T09:00:00.000Z","event":{"moved":{"cart":1,"from":"store","to":{"ward":1},"since":"2027-03-01T09:00:00.000Z","expected":{"sheets":0,"towels":0},"counted":{"sheets":40,"towels":60},"unused":{"sheets":0,"towels":0},"difference":{"lost":{"sheets":0,"towels":0},"found":{"sheets":0,"towels":0},"unknown":{"sheets":0,"towels":0}}}}},{"at":"2027-03-01T09:00:00.000Z","event":{"moved":{"cart":2,"from":"store","to":{"ward":2},"since":"2027-03-01T09:00:00.000Z","expected":{"sheets":0,"towels":0},"counted":{"sheets":40,"towels":60},"unused":{"sheets":0,"towels":0},"difference":{"lost":{"sheets":0,"towels":0},"found":{"sheets":0,"towels":0},"unknown":{"sheets":0,"towels":0}}}}},{"at":"2027-03-01T10:00:00.000Z","event":{"moved":{"cart":1,"from":{"ward":1},"to":"pickup","since":"2027-03-01T09:00:00.000Z","expected":{"sheets":40,"towels":60},"counted":{"sheets":4,"towels":60},"unused":{"sheets":0,"towels":0},"difference":{"lost":{"sheets":36,"towels":0},"found":{"sheets":0,"towels":0},"unknown":{"sheets":0,"towels":0}}}}},{"at":"2027-03-01T10:00:00.000Z","event":{"moved":{"cart":2,"from":{"ward":2},"to":"pickup","since":"2027-03-01T09:00:00.000Z","expected":{"sheets":40,"towels":60},"counted":{"sheets":30,"towels":60},"unused":{"sheets":0,"towels":0},"difference":{"lost":{"sheets":10,"towels":0},"found":{"sheets":0,"towels":0},"unknown":{"sheets":0,"towels":0}}}}},{"at":"2027-03-01T11:00:00.000Z","event":{"moved":{"cart":2,"from":"pickup","to":"washing","since":"2027-03-01T10:00:00.000Z","expected":{"sheets":30,"towels":60},"counted":{"sheets":36,"towels":60},"unused":{"sheets":0,"towels":0},"difference":{"lost":{"sheets":0,"towels":0},"found":{"sheets":6,"towels":0},"unknown":{"sheets":0,"towels":0}}}}}]},"full_load":{"sheets":40,"towels":60}}
