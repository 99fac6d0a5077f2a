script,start_line,start_column,end_line,end_column,function,source
app.js,1,1,1,100,readPolicy,src/iam/policy.ts
app.js,1,101,1,200,walkFolders,src/iam/tree.ts
app.js,1,201,1,300,drawCostChart,src/billing/chart.ts
app.js,1,301,1,400,renderWithHooks,node_modules/react-dom/index.js
app.js,1,401,1,500,formatSize,src/disks/format.ts
app.js,1,501,1,600,DiskRow,src/disks/row.tsx
