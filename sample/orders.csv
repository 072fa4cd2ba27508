customer,placed,species,liters,measure,max_moisture_percent,wanted
Mari Tamm,2026-04-03,birch,6000,loose,20,2026-08-01
Ülo Saar,2026-04-10,alder,3000,stacked,20,2026-09-01
Kadri Mägi,2026-04-20,birch,5000,stacked,25,2026-09-15
Jaan Sepp,2026-05-12,birch,4000,stacked,20,
Pärnu Saun,2026-06-02,alder,7500,loose,18,2026-10-01
Liis Kask,2026-06-15,birch,8000,stacked,22,2026-09-20
