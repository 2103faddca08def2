{"game":{"luck":2,"tree":{"sites":[{"leaves":6,"thorns":1,"nectar":1,"blossom":"flower","tenants":{"colony":"guards","ants":3}},{"leaves":6,"thorns":1,"nectar":1,"blossom":"flower","tenants":{"colony":"guards","ants":3}},{"leaves":6,"thorns":1,"nectar":1,"blossom":"flower","tenants":{"colony":"guards","ants":3}},{"leaves":6,"thorns":1,"nectar":1,"blossom":"flower","tenants":{"colony":"guards","ants":3}},{"leaves":6,"thorns":1,"nectar":1,"blossom":"flower","tenants":{"colony":"guards","ants":3}},{"leaves":6,"thorns":1,"nectar":1,"blossom":"flower","tenants":{"colony":"guards","ants":3}},{"leaves":6,"thorns":1,"nectar":1,"blossom":"flower","tenants":{"colony":"guards","ants":3}},{"leaves":6,"thorns":1,"nectar":1,"blossom":"flower","tenants":{"colony":"guards","ants":3}},{"leaves":6,"thorns":1,"nectar":1,"blossom":"flower","tenants":{"colony":"guards","ants":3}},{"leaves":6,"thorns":1,"nectar":1,"blossom":"flower","tenants":{"colony":"guards","ants":3}},{"leaves":6,"thorns":1,"nectar":1,"blossom":"flower","tenants":{"colony":"guards","ants":3}},{"leaves":5,"thorns":1,"nectar":1,"blossom":"flower","tenants":{"colony":"guards","ants":3}},{"leaves":3,"thorns":1,"nectar":1,"blossom":"flower","tenants":{"colony":"guards","ants":3}},{"leaves":6,"thorns":1,"nectar":1,"blossom":"flower","tenants":{"colony":"guards","ants":3}},{"leaves":6,"thorns":1,"nectar":1,"blossom":"flower","tenants":{"colony":"guards","ants":3}},{"leaves":6,"thorns":1,"nectar":1,"blossom":"flower","tenants":{"colony":"guards","ants":3}},{"leaves":6,"thorns":1,"nectar":1,"blossom":"flower","tenants":{"colony":"guards","ants":3}},{"leaves":6,"thorns":1,"nectar":1,"blossom":"flower","tenants":{"colony":"guards","ants":3}},{"leaves":6,"thorns":1,"nectar":1,"blossom":"flower","tenants":{"colony":"guards","ants":3}},{"leaves":6,"thorns":1,"nectar":1,"blossom":"flower","tenants":{"colony":"guards","ants":3}},{"leaves":6,"thorns":1,"nectar":1,"blossom":"flower","tenants":{"colony":"guards","ants":3}},{"leaves":6,"thorns":1,"nectar":1,"blossom":"flower","tenants":{"colony":"guards","ants":3}},{"leaves":6,"thorns":1,"nectar":1,"blossom":"flower","tenants":{"colony":"guards","ants":3}},{"leaves":6,"thorns":1,"nectar":1,"blossom":"flower","tenants":{"colony":"guards","ants":3}},{"leaves":6,"thorns":1,"nectar":1,"blossom":"flower","tenants":{"colony":"guards","ants":3}},{"leaves":6,"thorns":1,"nectar":1,"blossom":"flower","tenants":{"colony":"guards","ants":3}},{"leaves":6,"thorns":1,"nectar":1,"blossom":"flower","tenants":{"colony":"guards","ants":3}},{"leaves":6,"thorns":1,"nectar":1,"blossom":"flower","tenants":{"colony":"guards","ants":3}},{"leaves":6,"thorns":1,"nectar":1,"blossom":"flower","tenants":{"colony":"guards","ants":3}},{"leaves":6,"thorns":1,"nectar":1,"blossom":"flower","tenants":{"colony":"guards","ants":3}},{"leaves":6,"thorns":1,"nectar":3,"tenants":{"colony":"guards","ants":2}}]},"purse":{"made":2187,"spent":1949},"visitors":{"giraffes":[],"band":{"colony":"nippers","ants":6}},"ledger":[{"made":34,"rent":9,"eaten":1,"seeds":0},{"made":20,"rent":8,"eaten":3,"seeds":0},{"made":40,"rent":6,"eaten":0,"seeds":0},{"made":25,"rent":8,"eaten":1,"seeds":0},{"made":51,"rent":8,"eaten":0,"seeds":0},{"made":31,"rent":11,"eaten":1,"seeds":0},{"made":64,"rent":11,"eaten":0,"seeds":0},{"made":38,"rent":14,"eaten":1,"seeds":0},{"made":77,"rent":12,"eaten":0,"seeds":0},{"made":47,"rent":17,"eaten":1,"seeds":0},{"made":97,"rent":15,"eaten":1,"seeds":0},{"made":58,"rent":19,"eaten":1,"seeds":0},{"made":123,"rent":19,"eaten":0,"seeds":0},{"made":73,"rent":24,"eaten":1,"seeds":0},{"made":154,"rent":25,"eaten":0,"seeds":0},{"made":92,"rent":30,"eaten":1,"seeds":0},{"made":190,"rent":31,"eaten":0,"seeds":0},{"made":96,"rent":31,"eaten":1,"seeds":0},{"made":186,"rent":31,"eaten":4,"seeds":0},{"made":93,"rent":33,"eaten":7,"seeds":0},{"made":187,"rent":33,"eaten":3,"seeds":0},{"made":96,"rent":31,"eaten":1,"seeds":0},{"made":190,"rent":31,"eaten":0,"seeds":180},{"made":95,"rent":33,"eaten":4,"seeds":0}]},"best":1347}
