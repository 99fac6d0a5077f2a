script,start_line,start_column,end_line,end_column,function,source
app.js,1,1,1,100,formatSize,src/disks/format.ts
app.js,1,101,1,200,DiskRow,src/disks/row.tsx
app.js,1,201,1,300,readPolicy,src/iam/policy.ts
app.js,1,301,1,400,walkFolders,src/iam/tree.ts
app.js,1,401,1,500,drawCostChart,src/billing/chart.ts
app.js,1,501,1,600,renderWithHooks,node_modules/react-dom/index.js
